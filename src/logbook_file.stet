// The file that holds a logbook, which one game has to itself for as long as it runs.
import io
import ./draft { Draft, Held, holds }
import ./location { Location }
import ./logbook { Logbook }
import ./logbook_bytes { decode, encode }

pub type Refusal = damaged | in_use | cant_open(io.Error)

// The lock is on the file itself, so it keeps out a game that names it by another path, and the
// system drops it when this game is killed.
pub type LogbookFile {
  location: Location,
  // Where the path led at the start.
  first_target: Path,
  // All that this game may replace.
  held: Held,
  // A swap that a failing disk or a signal has cut short, with its draft's hidden name.
  unsettled: (Draft, List<u8>)? = none,
}

// A missing logbook is made, along with the folder that it's in, so that there's a file to lock.
pub fn open(location: Location) -> (LogbookFile, Logbook) fails Refusal {
  target = location.prepare_target() catch e { fail Refusal.cant_open(e) }
  held = hold_or_create(target) catch e {
    fail if e.reason is :busy { Refusal.in_use } else { Refusal.cant_open(e) }
  }

  logbook = decode(held.contents) else fail Refusal.damaged
  (LogbookFile { location, first_target: target, held }, logbook)
}

fn hold_or_create(target: Path) -> Held {
  file = lock_existing(target) else {
    return create(target, Logbook.new()) catch e {
      // Only a lock shows that it's another game that has taken the name.
      if e.reason is not :exists { fail e }
      Held.read(lock_existing(target) else fail e)
    }
  }

  Held.read(file)
}

// Replaces the whole file. After a kill or a power cut, it has the old logbook or the new one.
pub fn LogbookFile.save(edit self, logbook: Logbook) fails io.Error {
  _ = @settle()
  target = @location.prepare_target_again(@first_target)
  if @is_at(target) { @replace(target, logbook) } else { @held = create(target, logbook) }
  io.sync_parent(target)
}

// Looks at the file as a save does, but writes it only if it's gone.
pub fn LogbookFile.save_if_missing(edit self, logbook: Logbook) fails io.Error {
  if not @is_at(@location.prepare_target_again(@first_target)) { @save(logbook) }
}

// Returns false if the logbook is missing, and fails if anything else has taken its place. An exact
// copy that no game is using becomes this game's file.
fn LogbookFile.is_at(edit self, target: Path) -> Bool {
  if is_named(@held.file, target) {
    if not @held.is_unchanged() { fail io.error(target, :changed) }
  } else {
    other = lock_existing(target) else return false
    if not holds(other, @held.contents) { fail io.error(target, :changed) }
    @held.file = other
  }

  true
}

// Fails with `exists` if a file arrives meanwhile.
fn create(target: Path, logbook: Logbook) -> Held {
  Draft.write(target, encode(logbook), :nothing).publish()
}

// A file can arrive after any look, so the draft is swapped in, and what comes out is looked at.
fn LogbookFile.replace(edit self, target: Path, logbook: Logbook) {
  draft = Draft.write(target, encode(logbook), :writable)
  swapped = {
    // Writing takes most of a save's time, and on a disk that can't swap this look is the last.
    if not @is_at(target) { fail io.error(target, :missing) }
    draft.swap()
  } catch e {
    draft.discard()
    fail e
  }

  if swapped is some(hidden_name) {
    @unsettled = (draft, hidden_name)
    if not @settle() { fail io.error(target, :changed) }
  } else {
    @held = draft.publish()
  }
}

// Ends any swap that's under way, and returns whether its draft is now the logbook.
fn LogbookFile.settle(edit self) -> Bool {
  (draft, hidden_name) = @unsettled else return false
  has_replaced = draft.settle(hidden_name, @held)
  (settled, _) = @unsettled.take() else panic("it was there above")
  if has_replaced { @held = take settled.held }
  has_replaced
}

fn is_named(file: io.File, path: Path) -> Bool {
  io.stat(path) is some(named) and named.is_same_file(file.stat())
}

// Fails with `busy` if another game has the file.
fn lock_existing(path: Path) -> io.File? {
  found = try io.stat(path)
  if found.kind is not :file {
    fail io.error(path, if found.kind is :folder { :is_folder } else { :not_file })
  }

  file = io.open_to_write(path, create: false)
  file.lock(0s)

  // A game that has just saved has let go of this file, and holds the one that took its name.
  if not is_named(file, path) { fail file.error(:busy) }
  file
}
