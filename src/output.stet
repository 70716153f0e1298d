// Holds a command's output back until it has let go of the map, since whoever reads that output may
// be waiting to update the map.
import io

// Passes what `work` prints on to `print` once it has ended, even by failing. Output that outgrows
// `max_bytes` is passed on sooner, so that a listing of any length fits in memory.
pub fn hold_back<E>(
  max_bytes: Size,
  print: fn([u8]) fails io.Error,
  work: fn(fn([u8]) fails io.Error) fails E | io.Error,
) {
  var held = List<u8>()
  work(part => {
    if held.size + part.size > max_bytes {
      print(replace(edit held, []))
      print(part)
    } else {
      held.extend(part)
    }
  }) catch e {
    print(held)
    fail e
  }

  print(held)
}
