// The review's temporary files. Checkers are killed as a matter of course, so they can't be left to
// remove their own.
import io

// Calls `f` with a new folder, and with the absolute paths of `count` empty ones inside it. They're
// all removed afterward.
pub fn with_folders<T: Owned, E>(count: Size, f: fn(Path, [Text]) -> T fails E | io.Error) -> T {
  io.with_temp_folder(top => {
    var inner = List<Text>()
    for number in 0..count {
      io.make_folders("{top}/{number}", durable: false)
      inner.push(io.real_path("{top}/{number}"))
    }

    f(top, inner)
  })
}
