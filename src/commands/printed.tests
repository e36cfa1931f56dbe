// What the tests expect the commands to print, and how they read it. The words are spelled out
// here, and not borrowed from the program, so that a change in them is noticed.
import server/scenarios { CommandResult }

pub const some_left_out = "Some input couldn't be used, and is left out above."
pub const no_match = "no channel with usable samples matches this pattern"
pub const inside = "damaged: another record starts inside this one"

// Returns the whole CSV that has these rows.
pub fn csv_of(lines: [Str]) -> Text {
  "channel,from,to,covered_seconds,missing_seconds,missing_pieces,percent\n"
    + lines.map(line => "{line}\n").join("")
}

// Returns the lines of a table, with one space between cells.
pub fn rows(text: Str) -> List<Text> { text.lines().map(line => line.words().list().join(" ")) }

// Returns the rows of a report from `gaps` or `coverage`, with only the times of day.
pub fn report_rows(found: CommandResult) -> List<Text> {
  rows(found.stdout.replace("2024-03-01T", "").replace("2024-03-02T", ""))
}

pub fn lines_with(text: Str, word: Str) -> List<Text> {
  text.lines().filter(line => line.contains(word)).map(line => Text(line))
}

pub fn number(text: Str) -> Int { text.to_int() else panic("{text} should be a number") }
