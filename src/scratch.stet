// The review's temporary files. Checkers are killed as a matter of course, so they can't be left to
// remove their own.
import file_trees { WalkAction, WalkEntry }
import io
import tasks
import unix { FileControl }

// Calls `f` with a new folder, and with the absolute paths of `count` empty ones inside it. They're
// all removed afterward.
pub fn with_folders<T: Owned, E>(count: Size, f: fn(Path, [Text]) -> T fails E | io.Error) -> T {
  io.with_temp_folder(top => {
    var inner = List<Text>()
    for number in 0..count {
      io.make_folders("{top}/{number}", durable: false)
      inner.push(io.real_path("{top}/{number}"))
    }

    made = f(top, inner) catch e {
      tasks.uncanceled(forever, () => ease_removal(top))
      fail e
    }

    tasks.uncanceled(forever, () => ease_removal(top))
    made
  })
}

// Removes the folder `name` from `top`, whatever a checker has made of it.
pub fn remove_folder(top: Path, name: Str) {
  parent = io.Folder.open_to_edit(top)
  if parent.stat(name)?.kind is some(:folder) {
    _ = FileControl.chmod_in(parent.handle, name, 0o700)
    ease_removal("{top}/{name}")
  }

  parent.remove_tree(name, durable: false)
}

// The time to walk or remove a tree grows with the square of its depth.
const max_depth = 16

// Unlocks the folders below `top`, and takes away those that are too deep, a few levels at a time.
// No link is followed. If this fails, the removal reports whatever it then has to leave.
fn ease_removal(top: Path) {
  {
    var lifter = Lifter { top: io.Folder.open_to_edit(top) }
    file_trees.walk_to_edit(top, entry => lifter.visit(entry))
    while lifter.lifted.pop() is some(name) {
      file_trees.walk_to_edit("{top}/{name}", entry => lifter.visit(entry))
      lifter.top.remove_tree(name, durable: false) catch _ {}
    }
  } catch _ {}
}

// Moves folders up into `top`. Those in `lifted` are yet to be walked.
type Lifter { top: io.Folder, lifted: List<Text> = [], names_tried: Size = 0 }

fn Lifter.visit(edit self, entry: WalkEntry) -> WalkAction {
  if entry.event is not :found(:folder) { return :enter }

  // A folder can't be emptied unless it may be read and written, and a checker that unpacks an
  // upload gives its folders whatever modes the upload asks for.
  _ = FileControl.chmod_in(entry.folder, entry.name, 0o700)
  if entry.relative_path.count(byte => byte == '/') < max_depth { return :enter }

  loop {
    name = "deep-{@names_tried}"
    @names_tried += 1
    match FileControl.rename_new_in(entry.folder, entry.name, @top.handle, name) {
      :done => {
        @lifted.push(name)
        return :skip
      }
      :failed(:exists) => {}
      :failed(_) => return :enter
    }
  }
}
