// The file that holds a logbook, which one game has to itself for as long as it runs.
import bytes
import crc
import io
import system { Disk, Fs }
import ./draft { Draft, Held, holds }
import ./logbook { Logbook }

// The file has this line, a checksum of the rest, and then the logbook.
const first_line = "highline logbook\n"

fn encode(logbook: Logbook) -> List<u8> {
  body = bytes.encode(logbook)
  var contents = copy first_line.bytes
  contents.put_le32(crc.crc32(0, body))
  contents + body
}

fn decode(contents: [u8]) -> Logbook? {
  if not contents.starts_with(first_line) { return none }
  checksum = try contents.le32(first_line.size)
  body = contents[first_line.size + 4..]
  if checksum == crc.crc32(0, body) { bytes.try_decode<Logbook>(body) } else { none }
}

// What's written is read back as it was, with its rows in the same order.
pub proof fn reads_back(logbook: Logbook) {
  claim identical(decode(encode(logbook)), some(logbook))

  maps_go_by_entries()
  spec contents = encode(logbook)
  spec body = bytes.encode(logbook)
  prove contents[first_line.size + 4..] == body
  prove contents.starts_with(first_line)
  prove contents.le32(first_line.size) == some(crc.crc32(0, body))
  prove identical(bytes.try_decode<Logbook>(body), some(logbook))
}

pub type Refusal = damaged | in_use | cant_open(io.Error)

// The lock is on the file itself, so it keeps out a game that names it by another path, and the
// system drops it when this game is killed.
pub type LogbookFile {
  folder: Path,
  path: Path,
  // Where `path` led at the start. A link to anywhere else isn't followed.
  first_target: Path,
  // All that this game may replace.
  held: Held,
  // A swap that a failing disk or a signal has cut short, with its draft's hidden name.
  unsettled: (Draft, List<u8>)? = none,
}

// A missing logbook is made, along with the folder that it's in, so that there's a file to lock.
pub fn open(folder: Path, path: Path) -> (LogbookFile, Logbook) fails Refusal {
  target = locate(folder, path) catch e { fail Refusal.cant_open(e) }
  held = hold_or_create(target) catch e {
    fail if e.reason is :busy { Refusal.in_use } else { Refusal.cant_open(e) }
  }

  logbook = decode(held.contents) else fail Refusal.damaged
  (LogbookFile { folder, path, first_target: target, held }, logbook)
}

fn hold_or_create(target: Path) -> Held {
  file = lock_existing(target) else {
    return create(target, Logbook.new()) catch e {
      // Only a lock shows that it's another game that has taken the name.
      if e.reason is not :exists { fail e }
      Held.read(lock_existing(target) else fail e)
    }
  }

  Held.read(file)
}

// Replaces the whole file. After a kill or a power cut, it has the old logbook or the new one.
pub fn LogbookFile.save(edit self, logbook: Logbook) fails io.Error {
  _ = @settle()
  target = @target()
  if @is_at(target) { @replace(target, logbook) } else { @held = create(target, logbook) }
  io.sync_parent(target)
}

// Looks at the file as a save does, but writes it only if it's gone.
pub fn LogbookFile.save_if_missing(edit self, logbook: Logbook) fails io.Error {
  if not @is_at(@target()) { @save(logbook) }
}

// The path is followed afresh at each try, since a link can be removed or replaced like any file.
fn LogbookFile.target(self) -> Path {
  target = locate(@folder, @path)
  is_known = target.display() == @path.display() or target.display() == @first_target.display()
  if not is_known { fail io.error(@path, :link) }
  target
}

// Returns false if the logbook is missing, and fails if anything else has taken its place. An exact
// copy that no game is using becomes this game's file.
fn LogbookFile.is_at(edit self, target: Path) -> Bool {
  if is_named(@held.file, target) {
    if not @held.is_unchanged() { fail io.error(target, :changed) }
  } else {
    other = lock_existing(target) else return false
    if not holds(other, @held.contents) { fail io.error(target, :changed) }
    @held.file = other
  }

  true
}

// Fails with `exists` if a file arrives meanwhile.
fn create(target: Path, logbook: Logbook) -> Held {
  Draft.write(target, encode(logbook), :nothing).publish()
}

// A file can arrive after any look, so the draft is swapped in, and what comes out is looked at.
fn LogbookFile.replace(edit self, target: Path, logbook: Logbook) {
  draft = Draft.write(target, encode(logbook), :writable)
  swapped = {
    // Writing takes most of a save's time, and on a disk that can't swap this look is the last.
    if not @is_at(target) { fail io.error(target, :missing) }
    draft.swap()
  } catch e {
    draft.discard()
    fail e
  }

  if swapped is some(hidden_name) {
    @unsettled = (draft, hidden_name)
    if not @settle() { fail io.error(target, :changed) }
  } else {
    @held = draft.publish()
  }
}

// Ends any swap that's under way, and returns whether its draft is now the logbook.
fn LogbookFile.settle(edit self) -> Bool {
  (draft, hidden_name) = @unsettled else return false
  has_replaced = draft.settle(hidden_name, @held)
  (settled, _) = @unsettled.take() else panic("it was there above")
  if has_replaced { @held = take settled.held }
  has_replaced
}

// Returns the path to save to, once a missing logbook's folders have been made. A save replaces the
// file that a link leads to, and not the link. `stet check` warns that it can't trace this path.
// The limits still judge it as the game runs, by where it leads.
fn locate(folder: Path, path: Path) -> Path {
  found = io.stat_no_follow(path) else {
    make_folders(folder, path)
    return path
  }

  if Disk.save_target(path) is :other(target) { return system.any_path(target) }
  if found.kind is :link and io.stat(path) is none { fail link_to_nowhere(path) }
  path
}

// The drive may only be unplugged, so the folder that a link leads into is never made.
fn link_to_nowhere(link: Path) -> io.Error {
  io.Error { path: "{link.display()} (a link into a missing folder)", reason: :missing }
}

fn make_folders(folder: Path, path: Path) {
  // If `folder` is itself a link to nowhere, `io.make_folders` looks at it, which the limits deny.
  is_taken = Fs.mkdir_above(:path(folder), folder.encoded().size, :default) is :failed(:exists)
  if is_taken and Disk.open_to_change(:path(path)) is :failed(:missing) {
    fail link_to_nowhere(folder)
  }

  io.make_folders(folder)
}

fn is_named(file: io.File, path: Path) -> Bool {
  io.stat(path) is some(named) and named.is_same_file(file.stat())
}

// Fails with `busy` if another game has the file.
fn lock_existing(path: Path) -> io.File? {
  found = try io.stat(path)
  if found.kind is not :file {
    fail io.error(path, if found.kind is :folder { :is_folder } else { :not_file })
  }

  file = io.open_to_write(path, create: false)
  file.lock(0s)

  // A game that has just saved has let go of this file, and holds the one that took its name.
  if not is_named(file, path) { fail file.error(:busy) }
  file
}
