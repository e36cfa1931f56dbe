// Notices a file that changes while it's read.
import io

// Opens the file for `read`, and fails with `changed` if what that read may be a mixture of two
// versions. It asks the open file and not its path, which may have been removed or given to another
// file meanwhile.
pub fn read_watched<T: Owned>(path: Path, read: fn(take io.Reader) -> T fails io.Error) -> T {
  // A regular file only passes if it's longer after the reading, or has the size and time it had.
  claim before pass_reader(_, _) { io.File.stat returned _ }
  claim after pass_reader(_, _) returned _ { io.File.stat called }
  claim if succeeds {
    last io.File.stat(_) returned latest and every io.File.stat(_) returned earlier {
      earlier.kind is not :file
        or latest.size > earlier.size
        or (latest.size == earlier.size and latest.modified == earlier.modified)
    }
  }

  file = io.open(path)
  opened = file.stat()
  answer = pass_reader(file, read) catch e {
    fail_if_shrunk_or_rewritten(file, opened)  // A read fails if it finds that the file has shrunk.
    fail e
  }

  fail_if_shrunk_or_rewritten(file, opened)
  answer
}

// A claim can't name the calls of `read`, so it names this function's.
fn pass_reader<T>(file: io.File, read: fn(take io.Reader) -> T fails io.Error) -> T {
  read(file.reader())
}

// Unlike `io.File.fail_if_changed`, this lets a file grow, as one does while it's being recorded.
fn fail_if_shrunk_or_rewritten(file: io.File, opened: io.Stat) {
  now = file.stat()
  is_rewritten = now.size == opened.size and now.modified != opened.modified
  if opened.kind is :file and (now.size < opened.size or is_rewritten) { fail file.error(:changed) }
}
