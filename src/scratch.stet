// The review's temporary files. Checkers are killed as a matter of course, so they can't be left to
// remove their own.
import io
import system
import tasks
import unix { FileControl, FileInfo }

// Calls `f` with a new folder, and with the absolute paths of `count` empty ones inside it. They're
// all removed afterward.
pub fn with_folders<T: Owned, E>(count: Size, f: fn(Path, [Text]) -> T fails E | io.Error) -> T {
  io.with_temp_folder(top => {
    var inner = List<Text>()
    for number in 0..count {
      io.make_folders("{top}/{number}", durable: false)
      inner.push(io.real_path("{top}/{number}"))
    }

    made = f(top, inner) catch e {
      tasks.uncanceled(forever, () => empty(top))
      fail e
    }

    tasks.uncanceled(forever, () => empty(top))
    made
  })
}

// Removes the folder `name` from `top`, whatever a checker has made of it.
pub fn remove_folder(top: Path, name: Str) {
  parent = io.Folder.open_to_edit(top)
  if parent.stat(name)?.kind is some(:folder) {
    _ = FileControl.chmod_in(parent.handle, name, 0o700)
    empty("{top}/{name}")
  }

  parent.remove_tree(name, durable: false)
}

// Removes what it can from the folder at `path`, and leaves it to std's removal to report the rest.
// That alone won't do, since its time grows with the square of the depth, and modes can stop it.
fn empty(path: Path) {
  top = io.Folder.open_to_edit(path) catch _ { return }
  _ = FileControl.chmod_in(top.handle, [], 0o700)

  // A checker that unpacks an upload gives its folders whatever modes the upload asks for. That's
  // seldom in the way, and changing them takes as long as all the rest, so it's tried second.
  for unlocks in [false, true] {
    var removal = Removal { unlocks }
    removal.remove_contents(top, top, 0)
    while removal.lifted.pop() is some(name) { removal.remove_folder(top, top, name.bytes, 0) }
  }
}

// A folder this far down is moved up to the top, and removed from there.
const max_depth = 16

type Removal { unlocks: Bool, lifted: List<Text> = [], names_tried: Size = 0 }

fn Removal.remove_contents(edit self, top: io.Folder, folder: io.Folder, depth: Size) {
  :ok(entries) = FileInfo.read_folder(folder.handle) else return
  for entry in entries {
    if entry.kind is :folder or FileControl.remove_in(folder.handle, entry.name) is :failed(_) {
      @remove_folder(top, folder, entry.name, depth)
    }
  }
}

fn Removal.remove_folder(edit self, top: io.Folder, parent: io.Folder, name: [u8], depth: Size) {
  // This fails in other ways for a link or a mount point, so neither is entered.
  if FileControl.remove_folder_in(parent.handle, name) is not :failed(:not_empty) { return }

  if @unlocks { _ = FileControl.chmod_in(parent.handle, name, 0o700) }
  if depth == max_depth { return @lift(top, parent, name) }

  folder = parent.subfolder(system.decode_file_name(name)) catch _ { return }
  @remove_contents(top, folder, depth + 1)
  _ = FileControl.remove_folder_in(parent.handle, name)
}

fn Removal.lift(edit self, top: io.Folder, parent: io.Folder, name: [u8]) {
  loop {
    new_name = "deep-{@names_tried}"
    @names_tried += 1
    match FileControl.rename_new_in(parent.handle, name, top.handle, new_name) {
      :done => return @lifted.push(new_name)
      :failed(:exists) => {}
      :failed(_) => return
    }
  }
}
