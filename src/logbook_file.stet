// The file that holds a logbook, which one game has to itself for as long as it runs.
import io
import ./draft { Draft, Held, Swap, holds }
import ./location { Location }
import ./logbook { Logbook }
import ./logbook_bytes { decode, encode }

pub type Refusal = damaged | in_use | cant_open(io.Error)

// The lock is on the file itself, so it keeps out a game that names it by another path, and the
// system drops it when this game is killed.
pub type LogbookFile {
  location: Location,
  // Where the path led at the start.
  first_target: Path,
  // All that this game may replace.
  held: Held,
  // A swap that a failing disk or a signal has cut short.
  half_done: Swap? = none,
}

// A missing logbook is made, along with the folder that it's in, so that there's a file to lock.
pub fn open(location: Location) -> (LogbookFile, Logbook) fails Refusal {
  target = location.prepare_target() catch e { fail Refusal.cant_open(e) }
  held = hold_or_create(target) catch e {
    fail if e.reason is :busy { Refusal.in_use } else { Refusal.cant_open(e) }
  }

  logbook = decode(held.contents) else fail Refusal.damaged
  (LogbookFile { location, first_target: target, held }, logbook)
}

fn hold_or_create(target: Path) -> Held {
  file = lock_existing(target) else {
    return create(target, Logbook.new()) catch e {
      // Only a lock shows that it's another game that has taken the name.
      if e.reason is not :exists { fail e }
      Held.read(lock_existing(target) else fail e)
    }
  }

  Held.read(file)
}

// Replaces the whole file. After a kill or a power cut, it has the old logbook or the new one.
pub fn LogbookFile.save(edit self, logbook: Logbook) fails io.Error {
  // 1. End a swap that an earlier save left half done. A file of the player's may still be under
  // its hidden name, where writing another draft would remove it.
  if @half_done.take() is some(swap) { _ = @end_swap(swap) }

  // 2. Follow the path afresh, since a link or a folder can be removed or replaced like any file.
  target = @location.prepare_target_again(@first_target)

  // 3. Go no further if the player has put another file there. If the logbook has only been
  // removed, there's nothing to replace, and it's made just as at the start.
  if @take_hold(target) is :missing {
    @held = create(target, logbook)
    io.sync_parent(target)
    return
  }

  // 4. Write a hidden draft, so that a kill can't leave half a logbook. It's locked before it has
  // the name, so that no other game gets in.
  draft = Draft.write(target, encode(logbook), :writable)

  swapped = {
    // 5. Look again, since writing takes most of a save's time.
    if @take_hold(target) is :missing { fail io.error(target, :missing) }

    // 6. Trade names with the logbook. A file can arrive after any look, and a rename would
    // destroy it.
    draft.swap()
  } catch e {
    draft.discard()
    fail e
  }

  // 7. Remove what came out if it's the old logbook, and otherwise put it back. On a disk that
  // can't swap, a rename has to do, and step 5 was the last look.
  if swapped is some(hidden_name) {
    if not @end_swap(Swap { draft, hidden_name }) { fail io.error(target, :changed) }
  } else {
    @held = draft.publish()
  }

  // 8. Sync the folder, or a power cut could bring back the old logbook.
  io.sync_parent(target)
}

// Step 7 of a save. Returns whether the draft is now the logbook. If a failing disk or a signal
// cuts it short, the next save does it again.
fn LogbookFile.end_swap(edit self, take swap: Swap) -> Bool {
  has_replaced = match swap.find_hidden(@held) {
    :old_logbook => {
      swap.remove_hidden()
      true
    }
    :other_file => {
      // If the player has changed the path yet again since the swap, that change stands.
      if swap.is_draft_in_place() and swap.draft.held.is_unchanged() {
        swap.reverse()
        swap.drop_draft()
      }

      false
    }
    // The names were never traded, or an earlier try has traded them back.
    :draft => {
      swap.drop_draft()
      false
    }
    // Someone has removed what came out, so there's nothing to put back.
    :nothing => swap.is_draft_in_place()
  } catch e {
    @half_done = swap
    fail e
  }

  if has_replaced { @held = take swap.draft.held }
  has_replaced
}

// Looks at the file as a save does, but writes it only if it's gone.
pub fn LogbookFile.save_if_missing(edit self, logbook: Logbook) fails io.Error {
  target = @location.prepare_target_again(@first_target)
  if @take_hold(target) is :missing { @save(logbook) }
}

type Hold = held | missing

// Sees to it that the game holds the file at `target`, if there is one. An exact copy of what it
// last read or kept is locked, and becomes its own. Fails with `changed` if anything else is there,
// and with `busy` if another game has it.
fn LogbookFile.take_hold(edit self, target: Path) -> Hold {
  if leads_to(target, @held.file) {
    if not @held.is_unchanged() { fail io.error(target, :changed) }
  } else {
    other = lock_existing(target) else return :missing
    if not holds(other, @held.contents) { fail io.error(target, :changed) }
    @held.file = other
  }

  :held
}

// Fails with `exists` if a file arrives meanwhile.
fn create(target: Path, logbook: Logbook) -> Held {
  Draft.write(target, encode(logbook), :nothing).publish()
}

// Whether opening the path now would give this file. So it follows links, and goes through whatever
// folders have those names by now, unlike `Draft.is_entry`.
fn leads_to(path: Path, file: io.File) -> Bool {
  io.stat(path) is some(found) and found.is_same_file(file.stat())
}

// Fails with `busy` if another game has the file.
fn lock_existing(path: Path) -> io.File? {
  found = try io.stat(path)
  if found.kind is not :file {
    fail io.error(path, if found.kind is :folder { :is_folder } else { :not_file })
  }

  file = io.open_to_write(path, create: false)
  file.lock(0s)

  // A game that has just saved has let go of this file, and holds the one that took its name.
  if not leads_to(path, file) { fail file.error(:busy) }
  file
}
