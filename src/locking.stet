// How commands take turns with a map. Readers share the flock on its folder, and a writer has it
// alone. That's all that keeps them apart, so flock(1) can take part, and so can a version of
// this program that puts up no signs.
//
// But an flock has no queue, and readers that overlap would keep a writer out for good. So commands
// also put up signs, which are locks on bytes of one of the map's files. A sign is taken down when
// its process ends, and a reader needs no right to write to see one or to put up its own.
import io
import system { Disk }
import tasks

type Sign =
  | reading       // A reader has the folder.
  | first_writer  // One waiting writer has this, and only it puts up `stop`.
  | stop          // No more readers should go in.

// A command's hold on the map, until it's dropped.
pub type Turn { lock: io.Lock, signs: io.File? = none }

// `signs` is the file that has them.
pub fn to_read(folder: io.Folder, take signs: io.File) -> Turn {
  var wait = Wait.new()
  loop {
    if not Sign.stop.is_up(signs) and try_lock(folder, shared: true) is some(lock) {
      _ = Sign.reading.set(signs, :shared)
      return Turn { lock, signs }
    }

    wait.pause(folder)
  }
}

const first_patience = 4s

// This is long enough for every waiting reader to look again.
const short_break = longest_pause * 2

// How a writer's try for the folder ended.
type Attempt =
  | locked(io.Lock)
  | readers_stayed   // Those that were in outlasted its patience.
  | held_by_another  // They left, but another writer or an `flock -s` has the folder.

// After each try that fails, readers are let in again for a while, since whoever has the folder may
// be waiting for one.
pub fn to_write(folder: io.Folder, take signs: io.File) -> Turn {
  var wait = Wait.new(), patience = first_patience
  while not Sign.first_writer.set(signs, :exclusive) {
    if wait.for_lock(folder, short_break) is some(lock) { return Turn { lock } }
  }

  loop {
    match stop_readers_and_try(folder, signs, edit wait, patience) {
      :locked(lock) => return Turn { lock }
      :readers_stayed => {
        if wait.for_lock(folder, patience) is some(lock) { return Turn { lock } }
        patience = patience * 2  // So no reader can outlast every try.
      }
      :held_by_another => {
        if wait.for_lock(folder, short_break) is some(lock) { return Turn { lock } }
        patience = first_patience
      }
    }
  }
}

// Stops new readers until those that are in have left, for at most `patience`.
fn stop_readers_and_try(
  folder: io.Folder,
  signs: io.File,
  edit wait: Wait,
  patience: Duration,
) -> Attempt {
  _ = Sign.stop.set(signs, :shared)
  deadline = Clock.monotonic() + patience
  while Sign.reading.is_up(signs) and Clock.monotonic() < deadline { wait.pause(folder) }
  if try_lock(folder) is some(lock) { return :locked(lock) }

  attempt: Attempt = if Sign.reading.is_up(signs) { :readers_stayed } else { :held_by_another }
  _ = Sign.stop.set(signs, :unlock)
  attempt
}

// A folder with no map yet has no readers to stop.
pub fn to_create(folder: io.Folder) -> Turn {
  var wait = Wait.new()
  Turn { lock: wait.for_lock(folder, forever) else fail folder.error("", :busy) }
}

fn try_lock(folder: io.Folder, shared: Bool = false) -> io.Lock? {
  folder.lock(0s, shared) catch io.Error { reason: :busy, .. } { none }
}

// These are far past the pages, since on some disks a lock keeps out reads too.
fn Sign.offset(self) -> Int { (1 << 62) - 1 - Int(self) }

// Returns false if another command's sign is in the way.
fn Sign.set(self, signs: io.File, mode: system.Lock) -> Bool {
  match Disk.lock(signs.handle, @offset(), 1, mode) {
    :done => true
    :failed(:busy) => false
    :failed(reason) => fail signs.error(reason)
  }
}

// Whether another command has it up.
fn Sign.is_up(self, signs: io.File) -> Bool {
  match Disk.is_locked(signs.handle, @offset(), 1) {
    :locked => true
    :unlocked => false
    :failed(reason) => fail signs.error(reason)
  }
}

const longest_pause = 50ms
const long_wait = 10s

type Wait { since: MonotonicTime, has_spoken: Bool = false }

fn Wait.new() -> Wait { Wait { since: Clock.monotonic() } }

// Pauses grow with the wait, and a long one is mentioned once.
fn Wait.pause(edit self, folder: io.Folder) {
  waited = Clock.monotonic() - @since
  if waited >= long_wait and not replace(edit @has_spoken, true) {
    Log.line("forest: the map is in use")
  }

  if tasks.sleep(min(1ms + waited / 20, longest_pause)) is not :woke {
    fail folder.error("", :canceled)
  }
}

fn Wait.for_lock(edit self, folder: io.Folder, limit: Duration) -> io.Lock? {
  start = Clock.monotonic()
  while Clock.monotonic() - start < limit {
    if try_lock(folder) is some(lock) { return lock }
    @pause(folder)
  }

  none
}
