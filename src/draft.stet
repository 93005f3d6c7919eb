// Saves as `io.save` does, but in steps. The new file is locked before it takes the name, so that
// no other game gets in, and what it displaces can be looked at before that's gone.
import file_details
import io
import system { Disk, OpenFile, Overwrite }
import unix { FileControl, FileInfo, Metadata }

// A file that this game has locked, and what the game last read or wrote there.
pub data Held { file: io.File, contents: List<u8> }

pub fn Held.read(take file: io.File) -> Held {
  contents = file.read_all()
  Held { file, contents }
}

// `cp` writes into the very file that the game has open, whatever its lock.
pub fn Held.is_unchanged(self) -> Bool { holds(@file, @contents) }

pub fn holds(file: io.File, contents: [u8]) -> Bool {
  file.size() == contents.size and file.read_all() == contents
}

fn Held.is_described_by(self, found: Metadata?) -> Bool {
  found is some(metadata) and metadata.is_same_file(file_details.metadata_of(@file))
}

pub type Draft { pub held: Held, path: Path, folder: OpenFile, name: List<u8> }

// Writes and syncs a hidden file beside `path`.
pub fn Draft.write(path: Path, take contents: List<u8>, overwrite: Overwrite) -> Draft {
  name = path.name() else fail io.error(path, :is_folder)
  folder = match Disk.open_to_change(:path(path)) {
    :ok(handle) => handle
    :failed(reason) => fail io.error(path, reason)
  }

  file = match Disk.draft(folder, name.bytes, overwrite, none) {
    :ok(handle) => io.File.of(handle, path.display())
    :failed(reason) => fail io.error(path, reason)
  }

  draft = Draft { held: Held { file, contents }, path, folder, name: name.bytes }
  {
    draft.held.file.lock(0s)
    draft.held.file.add(draft.held.contents)
    draft.held.file.sync()
  } catch e {
    draft.discard()
    fail e
  }

  draft
}

pub fn Draft.discard(self) { _ = Disk.unlink(@held.file.handle) }

fn Draft.look_up(self, name: [u8]) -> Metadata? {
  match FileInfo.stat(@folder.entry(name), follow: false) {
    :ok(metadata) => metadata
    :failed(:missing) => none
    :failed(reason) => fail io.error(@path, reason)
  }
}

fn Draft.has_name(self, name: [u8]) -> Bool { @held.is_described_by(@look_up(name)) }

// Gives it the name by a rename, which destroys whatever its `overwrite` allows, unseen.
pub fn Draft.publish(take self) -> Held {
  published = Disk.publish(@held.file.handle, even_if_canceled: true, stays_open: true)

  // A failing disk may report an error, and have given it the name all the same.
  if published is not :done and not (@has_name(@name) catch _ { false }) {
    @discard()
    fail io.error(@path, if published is :failed(reason) { reason } else { :other })
  }

  take @held
}

// Trades names with whatever is at the path, in one step. Returns the hidden name, for `settle`, or
// none if this disk or system can't do that.
pub fn Draft.swap(self) -> List<u8>? {
  :ok(real_path) = FileInfo.real_path_of(@held.file.handle) else return none
  hidden_name = system.raw_name_bytes(try real_path.cut_last('/').1)
  match FileControl.swap_in(@folder, hidden_name, @folder, @name) {
    :done => hidden_name
    :unsupported => none
    // A failing disk may report an error, and have swapped them all the same.
    :failed(:other) if not (@has_name(hidden_name) catch _ { false }) => hidden_name
    // A rename won't do here. `denied` can mean that a link has arrived, which it would replace.
    :failed(reason) => fail io.error(@path, reason)
  }
}

// Ends a swap, and returns whether the draft has replaced `expected`. Any other file that was
// displaced gets its name back. If this fails, call it again before the next draft is written,
// since that would remove what has the hidden name.
pub fn Draft.settle(self, hidden_name: [u8], expected: Held) -> Bool {
  displaced = @look_up(hidden_name) else return @has_name(@name)
  if expected.is_described_by(displaced) and expected.is_unchanged() {
    _ = FileControl.remove_in(@folder, hidden_name)
    return true
  }

  if not @held.is_described_by(displaced) {
    // What the player has done to the path since then stands.
    if not (@has_name(@name) and @held.is_unchanged()) { return false }
    swapped = FileControl.swap_in(@folder, hidden_name, @folder, @name)
    if swapped is not :done {
      fail io.error(@path, if swapped is :failed(reason) { reason } else { :unsupported })
    }
  }

  // A power cut mustn't keep the removal of the hidden name, and lose the swap back.
  io.sync_parent(@path)

  // The player may have copied a file into the draft, in the instant that it had the name.
  if @held.is_unchanged() { @discard() }
  false
}
