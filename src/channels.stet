// Which channels the user chose.
import cli
import glob
import printf

// A channel's whole name as it's printed, in which `?` is any one character and `*` is any run. A
// name may begin with a dash, so a pattern may too.
pub type Pattern = cli.AnyText

// With this rule on Pattern itself, cli would no longer accept a leading dash.
pub type Patterns = List<Pattern> where it.all(pattern => Str(pattern) != ""), "can't be empty"

// The library would take a backslash for an escape. Here it stands for itself, and no name has one.
pub fn matches(pattern: Pattern, channel: Str) -> Bool {
  not Str(pattern).has('\\') and glob.matches_wildcard(Str(pattern), channel)
}

pub fn is_chosen(channel: Str, patterns: [Pattern]) -> Bool {
  patterns.is_empty() or patterns.any(pattern => matches(pattern, channel))
}

pub fn printable(pattern: Pattern) -> Text { printf.replace_control_chars(Str(pattern)) }
