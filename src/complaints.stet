// Words what's wrong with the input, and says it on standard error.
import io
import ./problems { Problem, Skipped, Unsupported }

pub type Complaint =
  | unreadable(io.Error)
  | empty_file
  | other_format(Unsupported)
  | skipped(Skipped)
  | unmatched_pattern

// `name` is the file's or the pattern's, in a form that's safe to print.
pub fn complain(name: Str, complaint: Complaint) {
  message: Text = match complaint {
    :unreadable(e) if e.reason is :changed => "changed while it was read"
    :unreadable(e) => "{e.reason}"
    :empty_file => "the file is empty"
    :other_format(format) => "{Problem.unsupported(format)}"
    :skipped(bytes) => "bytes {bytes.start} to {bytes.end - 1}: {bytes.problem}"
    :unmatched_pattern => "no channel with usable samples matches this pattern"
  }

  io.print_error("mseed: {name}: {message}")
}
