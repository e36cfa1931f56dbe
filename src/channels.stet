// Which channels the user chose, and so what becomes of each thing that's found in a file.
import cli
import glob
import printf
import ./problems { Problem }
import ./records { Record }
import ./scan { Finding }

// A channel's whole name as it's printed, in which `?` is any one character and `*` is any run. A
// name may begin with a dash, so a pattern may too.
pub type Pattern = cli.AnyText

// With this rule on Pattern itself, cli would no longer accept a leading dash.
pub type Patterns = List<Pattern> where it.all(pattern => Str(pattern) != ""), "can't be empty"

// The library would take a backslash for an escape. Here it stands for itself, and no name has one.
fn matches(pattern: Pattern, channel: Str) -> Bool {
  not Str(pattern).has('\\') and glob.matches_wildcard(Str(pattern), channel)
}

pub spec fn is_chosen(channel: Str, patterns: [Pattern]) -> Bool {
  patterns.size == 0 or any pattern in patterns { matches(pattern, channel) }
}

// The patterns, and what's known of the channels so far. A user may list hundreds of channels, so
// each name is matched once, and not for each of its records.
pub type Choice {
  pub readonly patterns: List<Pattern>,
  verdicts: Map<Text, Bool>,
  with_samples: Set<Text>,
}
  claim every channel, verdict in @verdicts { verdict == is_chosen(channel, @patterns) }

pub fn Choice.new(take patterns: List<Pattern>) -> Choice {
  Choice { patterns, verdicts: Map(), with_samples: Set() }
}

fn Choice.includes(edit self, channel: Str) -> Bool {
  claim result == is_chosen(channel, @patterns) and @patterns == old @patterns

  if @patterns.is_empty() { return true }
  if @verdicts.get(channel) is some(verdict) { return verdict }

  verdict = @patterns.any(pattern => matches(pattern, channel))
  @verdicts[channel] = verdict
  verdict
}

// Notes that the channel has usable samples.
fn Choice.note_samples(edit self, channel: Str) {
  if not @patterns.is_empty() { @with_samples.add(channel) }
}

// What's done with a range of a file.
pub type Fate = used(Record) | passed_over | reported(Problem)

// A file is divided before the patterns are looked at, so they can't change what's found in it.
pub fn Choice.fate_of(edit self, take finding: Finding) -> Fate {
  claim @patterns == old @patterns
  claim match old finding {
    :record(record) => if is_chosen(record.channel, @patterns) {
      result is :used(used) and identical(used, record)
    } else {
      result is :passed_over
    }
    :unusable(_, some(channel)) if not is_chosen(channel, @patterns) => result is :passed_over
    :unusable(problem, _) => result is :reported(same) and same == problem
  }

  match take finding {
    :record(record) => {
      if not @includes(record.channel) { return :passed_over }
      if record.content is :samples(_) { @note_samples(record.channel) }
      :used(record)
    }
    :unusable(problem, channel) => {
      if channel is some(known) and not @includes(known) { return :passed_over }
      :reported(problem)
    }
  }
}

// Returns each pattern, once, that matches no channel with usable samples.
pub fn Choice.unmatched(self) -> List<Pattern> {
  Set.of(@patterns)
    .keys()
    .filter(pattern => not @with_samples.any(channel => matches(pattern, channel)))
}

pub fn printable(pattern: Pattern) -> Text { printf.replace_control_chars(Str(pattern)) }
