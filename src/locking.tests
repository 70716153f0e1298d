import system { FakeDisk }
import ./helpers/pagers { open_pages }
import ./pager { Access, Pager, create_sample, is_up_to_date }

with Fs, Disk, FileInfo, FileControl = FakeDisk.new()

// Opens the store to read, again and again until `end`, and holds it for `length` each time.
fn keep_reading(length: Duration, end: MonotonicTime) {
  while Clock.monotonic() < end {
    pages = open_pages(:reading)
    _ = tasks.sleep(length)
    expect is_up_to_date(pages)
  }
}

fn time_to_open(access: Access) -> Duration {
  start = Clock.monotonic()
  pages = open_pages(access)
  waited = Clock.monotonic() - start
  if access is :writing { _ = pages.commit("written") }
  waited
}

test "however readers overlap, a writer only waits a few times as long as one of them takes" {
  set_time_limit(120s)
  create_sample()
  (length, readers, writers) = (each(30ms, 100ms, 3s, 9s), each(2, 5), each(1, 2))
  turn = if length <= 3s { length } else { length * 5 }
  limit = (turn + 300ms) * writers
  end = Clock.monotonic() + length * 2 + limit * 2
  _ = tasks.map_index(readers + writers, index => {
    _ = tasks.sleep(length * index / readers)
    if index < readers { keep_reading(length, end) } else { expect time_to_open(:writing) < limit }
  })
}

test "a reader isn't held up by writers that are waiting for an flock of the folder" {
  create_sample()
  var outside: io.Lock? = io.lock("store/", shared: true)
  _ = tasks.all(
    () => {
      for _ in 0..20 {
        _ = tasks.sleep(730ms)
        expect time_to_open(:reading) < 10ms
      }

      _ = outside.take()
    },
    () => tasks.map_index(2, _ => expect 14s < time_to_open(:writing) < 15s),
  )
}

// As when a loop over a very long listing looks at the map.
test "a reader that's waiting for other readers gets them, though writers are waiting for it" {
  create_sample()
  var listing: Pager? = open_pages(:reading)
  _ = tasks.all(
    () => {
      for _ in 0..20 {
        _ = tasks.sleep(730ms)
        expect open_pages(:reading).root() == "second".bytes
      }

      _ = listing.take()
    },
    () => tasks.map_index(2, _ => expect time_to_open(:writing) < 1m),
  )
}
