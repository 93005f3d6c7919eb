// Where a logbook's path leads: the links on the way, and the folders that it needs.
import io
import system { Disk, Fs }

// `folder` is the one that `path` is in, and is made if it's missing. Main names both, from the
// player's option or HOME, since `Path.parent` is an opt-out that could lead to any folder above.
pub data Location { folder: Path, path: Path }

// Returns the path to save to, and makes a missing logbook's folders. A save replaces the file that
// a link leads to, and not the link.
pub fn Location.prepare_target(self) -> Path {
  found = io.stat_no_follow(@path) else {
    @make_folders()
    return @path
  }

  // Stet can't trace a link's target as it builds. The limits still judge it as the game runs.
  if Disk.save_target(@path) is :other(target) { return system.any_path(target) }
  if found.kind is :link and io.stat(@path) is none { fail link_to_nowhere(@path) }
  @path
}

// The same during play, when the path may have become a plain file, or still lead where it did at
// the start. A link to anywhere else isn't followed.
pub fn Location.prepare_target_again(self, first_target: Path) -> Path {
  target = @prepare_target()
  is_known = target.display() == @path.display() or target.display() == first_target.display()
  if not is_known { fail io.error(@path, :link) }
  target
}

// This is `io.make_folders`, but with the right failure if the folder is a link to nowhere.
//
// The limits in package.stet let the game make the logbook's folder, but not look at it. Finding
// such a link in its way, `io.make_folders` would look, and the player would be told that access is
// denied. So two calls that the limits do allow find that case first: if the folder can't be made
// because it exists, and can't be opened because it's missing, it's a link to nowhere.
fn Location.make_folders(self) {
  making = Fs.mkdir_above(:path(@folder), @folder.encoded().size, :default)
  if making is :failed(:exists) and Disk.open_to_change(:path(@path)) is :failed(:missing) {
    fail link_to_nowhere(@folder)
  }

  io.make_folders(@folder)
}

// The drive may only be unplugged, so the folder that a link leads into is never made.
fn link_to_nowhere(link: Path) -> io.Error {
  io.Error { path: "{link.display()} (a link into a missing folder)", reason: :missing }
}
