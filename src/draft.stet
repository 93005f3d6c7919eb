// What `io.save` does, in pieces: writing a hidden file, and giving it the logbook's name by a swap
// or a rename. `LogbookFile.save` puts them in order, and says what each guards against.
import file_details
import io
import system { Disk, OpenFile, Overwrite }
import unix { FileControl, FileInfo, Metadata }

// A file that this game has locked, and what the game last read or wrote there.
pub data Held { file: io.File, contents: List<u8> }

pub fn Held.read(take file: io.File) -> Held {
  contents = file.read_all()
  Held { file, contents }
}

// `cp` writes into the very file that the game has open, whatever its lock.
pub fn Held.is_unchanged(self) -> Bool { holds(@file, @contents) }

pub fn holds(file: io.File, contents: [u8]) -> Bool {
  file.size() == contents.size and file.read_all() == contents
}

fn Held.is_described_by(self, found: Metadata?) -> Bool {
  found is some(metadata) and metadata.is_same_file(file_details.metadata_of(@file))
}

pub type Draft { pub held: Held, path: Path, folder: OpenFile, name: List<u8> }

// Locks, writes and syncs a hidden file beside `path`.
pub fn Draft.write(path: Path, take contents: List<u8>, overwrite: Overwrite) -> Draft {
  name = path.name() else fail io.error(path, :is_folder)
  folder = match Disk.open_to_change(:path(path)) {
    :ok(handle) => handle
    :failed(reason) => fail io.error(path, reason)
  }

  file = match Disk.draft(folder, name.bytes, overwrite, none) {
    :ok(handle) => io.File.of(handle, path.display())
    :failed(reason) => fail io.error(path, reason)
  }

  draft = Draft { held: Held { file, contents }, path, folder, name: name.bytes }
  {
    draft.held.file.lock(0s)
    draft.held.file.add(draft.held.contents)
    draft.held.file.sync()
  } catch e {
    draft.discard()
    fail e
  }

  draft
}

pub fn Draft.discard(self) { _ = Disk.unlink(@held.file.handle) }

fn Draft.look_up(self, name: [u8]) -> Metadata? {
  match FileInfo.stat(@folder.entry(name), follow: false) {
    :ok(metadata) => metadata
    :failed(:missing) => none
    :failed(reason) => fail io.error(@path, reason)
  }
}

// Whether the draft itself has this name, in the folder that it was written in. A swap trades just
// such entries, so a link to the draft doesn't count, and it's the same folder even if that has
// been moved. To ask where a whole path leads, see `leads_to` in logbook_file.stet.
fn Draft.is_entry(self, name: [u8]) -> Bool { @held.is_described_by(@look_up(name)) }

// Gives it the name by a rename, which destroys whatever its `overwrite` allows, unseen.
pub fn Draft.publish(take self) -> Held {
  published = Disk.publish(@held.file.handle, even_if_canceled: true, stays_open: true)

  // A failing disk may report an error, and have given it the name all the same.
  if published is not :done and not (@is_entry(@name) catch _ { false }) {
    @discard()
    fail io.error(@path, if published is :failed(reason) { reason } else { :other })
  }

  take @held
}

// Trades names with whatever is at the path, in one step. Returns the hidden name, which that
// file now has, or none if this disk or system can't swap.
pub fn Draft.swap(self) -> List<u8>? {
  :ok(real_path) = FileInfo.real_path_of(@held.file.handle) else return none
  hidden_name = system.raw_name_bytes(try real_path.cut_last('/').1)
  match FileControl.swap_in(@folder, hidden_name, @folder, @name) {
    :done => hidden_name
    :unsupported => none
    // A failing disk may report an error, and have swapped them all the same.
    :failed(:other) if not (@is_entry(hidden_name) catch _ { false }) => hidden_name
    // A rename won't do here. `denied` can mean that a link has arrived, which it would replace.
    :failed(reason) => fail io.error(@path, reason)
  }
}

// A draft that has traded names with whatever was at its path.
pub data Swap { draft: Draft, hidden_name: List<u8> }

// What has a swap's hidden name. An old logbook that has been written into is an `other_file`.
pub type Hidden = old_logbook | other_file | draft | nothing

pub fn Swap.find_hidden(self, old_logbook: Held) -> Hidden {
  found = @draft.look_up(@hidden_name) else return :nothing
  if old_logbook.is_described_by(found) and old_logbook.is_unchanged() { return :old_logbook }
  if @draft.held.is_described_by(found) { :draft } else { :other_file }
}

pub fn Swap.remove_hidden(self) { _ = FileControl.remove_in(@draft.folder, @hidden_name) }

pub fn Swap.is_draft_in_place(self) -> Bool { @draft.is_entry(@draft.name) }

// Trades the names back.
pub fn Swap.reverse(self) {
  swapped = FileControl.swap_in(@draft.folder, @hidden_name, @draft.folder, @draft.name)
  if swapped is not :done {
    fail io.error(@draft.path, if swapped is :failed(reason) { reason } else { :unsupported })
  }
}

// Removes a draft that's under its hidden name again.
pub fn Swap.drop_draft(self) {
  // A power cut mustn't keep the removal of the hidden name, and lose the swap back.
  io.sync_parent(@draft.path)

  // The player may have copied a file into the draft, in the instant that it had the name.
  if @draft.held.is_unchanged() { @draft.discard() }
}
