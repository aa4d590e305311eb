// The review's temporary files. Checkers are killed as a matter of course, so they can't be left to
// remove their own.
import file_trees
import io
import unix { FileControl }

// Calls `f` with a new folder, and with the absolute paths of `count` empty ones inside it. They're
// all removed afterward.
pub fn with_folders<T: Owned, E>(count: Size, f: fn(Path, [Text]) -> T fails E | io.Error) -> T {
  io.with_temp_folder(top => {
    var inner = List<Text>()
    for number in 0..count {
      io.make_folders("{top}/{number}", durable: false)
      inner.push(io.real_path("{top}/{number}"))
    }

    made = f(top, inner) catch e {
      as_cleanup(() => unlock_folders(top))
      fail e
    }

    as_cleanup(() => unlock_folders(top))
    made
  })
}

// Removes the folder `name` from `top`, whatever a checker has made of it.
pub fn remove_folder(top: Path, name: Str) {
  parent = io.Folder.open_to_edit(top)
  if parent.stat(name)?.kind is some(:folder) {
    _ = FileControl.chmod_in(parent.handle, name, 0o700)
    unlock_folders("{top}/{name}")
  }

  parent.remove_tree(name, durable: false)
}

// A folder can't be emptied unless it may be read and written, and a checker that unpacks an upload
// gives its folders whatever modes the upload asks for. No link is followed.
fn unlock_folders(top: Path) {
  // If this fails, the removal reports whatever it then has to leave.
  file_trees.walk_to_edit(top, entry => {
    if entry.event is :found(:folder) { _ = FileControl.chmod_in(entry.folder, entry.name, 0o700) }
    :enter
  }) catch _ {}
}
