// The file that holds a logbook, which one game has to itself for as long as it runs.
import bytes
import crc
import io
import system { Disk, Overwrite }
import unix { FileControl }
import ./logbook { Logbook }

// The file has this line, a checksum of the rest, and then the logbook.
const first_line = "highline logbook\n"

fn encode(logbook: Logbook) -> List<u8> {
  body = bytes.encode(logbook)
  var contents = copy first_line.bytes
  contents.put_le32(crc.crc32(0, body))
  contents + body
}

fn decode(contents: [u8]) -> Logbook? {
  if not contents.starts_with(first_line) { return none }
  checksum = try contents.le32(first_line.size)
  body = contents[first_line.size + 4..]
  if checksum == crc.crc32(0, body) { bytes.try_decode<Logbook>(body) } else { none }
}

// What's written is read back as it was, with its rows in the same order.
pub proof fn reads_back(logbook: Logbook) {
  claim identical(decode(encode(logbook)), some(logbook))

  maps_go_by_entries()
  spec contents = encode(logbook)
  spec body = bytes.encode(logbook)
  prove contents[first_line.size + 4..] == body
  prove contents.starts_with(first_line)
  prove contents.le32(first_line.size) == some(crc.crc32(0, body))
  prove identical(bytes.try_decode<Logbook>(body), some(logbook))
}

pub type Refusal = damaged | in_use | cant_open(io.Error)

// The lock is on the file itself, so it keeps out a game that names it by another path, and the
// system drops it when this game is killed.
pub type LogbookFile {
  folder: Path,
  path: Path,
  // Where `path` led at the start. A link to anywhere else isn't followed.
  first_target: Path,
  locked: io.File,
  // What this game last read or wrote there, which is all that it may replace.
  kept: List<u8>,
}

// A missing logbook is made, along with the folder that it's in, so that there's a file to lock.
pub fn open(folder: Path, path: Path) -> (LogbookFile, Logbook) fails Refusal {
  target = locate(folder, path) catch e { fail Refusal.cant_open(e) }
  file = {
    locked = lock_existing(target) else publish(target, encode(Logbook.new()), :nothing)
    kept = locked.read_all()
    LogbookFile { folder, path, first_target: target, locked, kept }
  } catch e {
    fail if e.reason is :busy | :exists { Refusal.in_use } else { Refusal.cant_open(e) }
  }

  logbook = decode(file.kept) else fail Refusal.damaged
  (file, logbook)
}

// Replaces the whole file. After a kill or a power cut, it has the old logbook or the new one.
pub fn LogbookFile.save(edit self, logbook: Logbook) fails io.Error {
  target = @target()
  _ = @is_at(target)
  contents = encode(logbook)
  @locked = publish(target, contents, :writable)
  @kept = contents
  io.sync_parent(target)
}

// Looks at the file as a save does, but writes it only if it's gone.
pub fn LogbookFile.save_if_missing(edit self, logbook: Logbook) fails io.Error {
  if not @is_at(@target()) { @save(logbook) }
}

// The path is followed afresh at each try, since a link can be removed or replaced like any file.
fn LogbookFile.target(self) -> Path {
  target = locate(@folder, @path)
  is_known = target.display() == @path.display() or target.display() == @first_target.display()
  if not is_known { fail io.error(@path, :link) }
  target
}

// Returns false if the logbook is missing, and fails if anything else has taken its place. An exact
// copy that no game is using becomes this game's file.
fn LogbookFile.is_at(edit self, target: Path) -> Bool {
  if is_named(@locked, target) {
    // `cp` writes into the very file that the game has open.
    if not holds(@locked, @kept) { fail io.error(target, :changed) }
  } else {
    other = lock_existing(target) else return false
    if not holds(other, @kept) { fail io.error(target, :changed) }
    @locked = other
  }

  true
}

fn holds(file: io.File, contents: [u8]) -> Bool {
  file.size() == contents.size and file.read_all() == contents
}

// Returns the path to save to, once a missing logbook's folders have been made. A save replaces the
// file that a link leads to, and not the link. `stet check` warns that it can't trace this path.
// The limits still judge it as the game runs, by where it leads.
fn locate(folder: Path, path: Path) -> Path {
  if not io.exists(path) { io.make_folders(folder) }
  match Disk.save_target(path) {
    :same => path
    :other(target) => system.any_path(target)
  }
}

fn is_named(file: io.File, path: Path) -> Bool {
  io.stat(path) is some(named) and named.is_same_file(file.stat())
}

// Fails with `busy` if another game has the file.
fn lock_existing(path: Path) -> io.File? {
  found = try io.stat(path)
  if found.kind is not :file {
    fail io.error(path, if found.kind is :folder { :is_folder } else { :not_file })
  }

  file = io.open_to_write(path, create: false)
  file.lock(0s)

  // A game that has just saved has let go of this file, and holds the one that took its name.
  if not is_named(file, path) { fail file.error(:busy) }
  file
}

// Saves as `io.save` does, but locks the new file before it takes the name, and returns it. With
// `io.save`, another game could get in between the save and the lock.
fn publish(path: Path, contents: [u8], overwrite: Overwrite) -> io.File {
  name = path.name() else fail io.error(path, :is_folder)
  folder = match Disk.open_to_change(:path(path)) {
    :ok(handle) => handle
    :failed(reason) => fail io.error(path, reason)
  }

  draft = match Disk.draft(folder, name.bytes, overwrite, none) {
    :ok(handle) => io.File.of(handle, path.display())
    :failed(reason) => fail io.error(path, reason)
  }

  {
    draft.lock(0s)
    draft.add(contents)
    draft.sync()
    published = Disk.publish(draft.handle, even_if_canceled: true, stays_open: true)

    // A failing disk may report an error, and have given it the name all the same.
    if published is not :done and not is_named(draft, path) {
      fail draft.error(if published is :failed(reason) { reason } else { :other })
    }
  } catch e {
    _ = Disk.unlink(draft.handle)
    fail e
  }

  draft
}
