// Rules that have to hold on generated files, sound and damaged.
import csv
import shlex
import server/scenarios { CommandResult, run_command, write_file }
import ../amounts { Time }
import ../made_up { Plan, file_of }
import ../main { with_tool }
import ./printed { csv_of, lines_with, number, some_left_out }

// What a generated file is made of.
type Part =
  | sound(is_little: Bool, is_long: Bool)
  | no_samples
  | steim
  | no_rate
  | cut(size: u8)
  | changed(position: u8, byte: u8)
  | junk(List<u8>)

type Parts = List<Part> where it.size <= 12

fn Part.bytes(self) -> List<u8> {
  match self {
    :sound(is_little, is_long) => {
      plan = Plan { size_exponent: if is_long { 12 } else { 7 } }
      if is_little { plan.little().bytes() } else { plan.bytes() }
    }
    :no_samples => Plan { samples: [] }.bytes()
    :steim => Plan { encoding: 11 }.bytes()
    :no_rate => Plan { factor: 0 }.bytes()
    :cut(size) => copy Plan {}.bytes()[..size]
    :changed(position, byte) => {
      var bytes = Plan { extra_micros: 3 }.bytes()
      bytes[position % 64] = byte
      bytes
    }
    :junk(bytes) => bytes
  }
}

// Returns the ranges of a file's bytes that `list` printed a row or a problem for, in order.
fn accounted_for(listed: CommandResult, name: Str, size: Int) -> List<(Int, Int)> {
  var ranges = List<(Int, Int)>()
  for row in listed.stdout.lines() {
    if row.words().list() is [.., bytes, _, _, _, place]
        and place.strip_prefix("{name}@") is some(offset) {
      ranges.push((number(offset), number(offset) + number(bytes)))
    }
  }

  for line in listed.stderr.lines() {
    message = line.strip_prefix("mseed: {name}: ") else continue
    if message.words().list() is ["bytes", first, "to", last, ..] {
      ranges.push((number(first), number(last.trim_suffix(":")) + 1))
    } else {
      ranges.push((0, size))
    }
  }

  ranges.sorted()
}

test "each byte is in one row or one problem, and the exit codes agree" (
  first: Parts,
  second: Parts,
) with scenarios {
  with_tool(() => {
    files = [
      ("a", first.flat_map(part => part.bytes())),
      ("b", second.flat_map(part => part.bytes())),
    ]
    for (name, contents) in files { write_file(name, contents) }
    listed = run_command("list a b")
    for (name, contents) in files {
      var reached = 0
      for (start, end) in accounted_for(listed, name, contents.size) {
        expect start == reached and (start < end or contents.is_empty())
        reached = end
      }

      expect reached == contents.size
    }

    is_whole = listed.stderr == ""
    expect listed.exit_code == if is_whole { 0 } else { 3 }
    if [first, second].all(
      parts => parts.size > 0 and parts.all(part => part is :sound(_, _) | :no_samples)
    ) {
      expect is_whole
    } else if [first, second].any(
      parts => parts.is_empty() or parts.any(part => part is :steim | :no_rate)
    ) {
      expect not is_whole
    }

    // The other commands use the same records, and report the same problems.
    samples = listed.stdout.lines()[1..].sum(row => number(row.words().list()[3]))
    dumped = run_command("dump a b")
    expect dumped.stdout.lines().size == samples
    expect dumped.exit_code == listed.exit_code and dumped.stderr == listed.stderr

    found = run_command("gaps a b")
    lines = found.stdout.lines().map(line => line.words().list())
    expect lines.sum(line => if line is [_, "stretch", _, _, _, _, count, ..] {
      number(count)
    } else {
      0
    }) == samples

    has_break = lines.any(line => line is [_, "gap" | "overlap", ..])
    expect found.exit_code
      == if not is_whole { 3 } else if has_break or samples == 0 { 1 } else { 0 }
    expect found.stderr == listed.stderr
    expect found.stdout.contains(some_left_out) == not is_whole
  })
}

// A part of a generated file, and whether its records belong to BHE and not BHZ.
type Mix = List<(Part, Bool)> where 1 <= it.size <= 10

test "choosing a channel hides no damage, and changes none of its lines" (mix: Mix) with scenarios {
  var file = Plan { second: 9 }.bytes()
  for (part, is_other) in mix {
    file += if is_other { part.bytes().replace("BHZXX", "BHEXX") } else { part.bytes() }
  }

  with_tool(() => {
    write_file("a", file)
    for command in ["list", "dump", "gaps", "coverage --from 2024-03-01 --to 2024-03-02"] {
      all = run_command("{command} a")
      chosen = run_command("{command} -c XX.DEMO.00.BHZ a")
      expect lines_with(chosen.stderr, "damaged") == lines_with(all.stderr, "damaged")
      expect lines_with(chosen.stdout, "XX.") == lines_with(all.stdout, "XX.DEMO.00.BHZ ")
      expect (chosen.exit_code == 3) == (chosen.stderr != "")
    }
  })
}

type Seconds = Decimal(6)
type Share = Decimal(2)

fn micros_in(length: Str) -> Int { number(length.trim_suffix("s").replace(".", "")) }

// Returns the rows that the CSV should have for an ordinary report. A share is rounded to the
// nearest hundredth, but never up to 100.00 (rule 9 in NOTES.md).
fn rows_for(report: Str) -> List<List<Text>> {
  var expected = List<List<Text>>(), pieces = List<Int>()
  for line in report.lines() {
    match line.words().list() {
      [.., "missing", _, _, length] => pieces.push(micros_in(length))
      [.., "covered", from, to, length, _] => {
        name = line.cut_text("  covered  {from}").0.trim_end()
        (covered, missing) = (micros_in(length), pieces.sum())
        nearest = covered.mul_div(10_000, covered + missing, :half_up) else panic("it's a share")
        percent = if nearest == 10_000 and missing > 0 { 9999 } else { nearest }
        expected.push([
          name,
          from,
          to,
          "{Seconds.units(covered)}",
          "{Seconds.units(missing)}",
          "{pieces.size}",
          "{Share.units(percent)}",
        ])
        pieces.clear()
      }
      else => {}
    }
  }

  expected
}

// What generated patterns are made of.
const fragments: List<Text> = [
  "*",
  "*Z",
  "XX.",
  ",",
  "\"",
  "\n",
  "\r",
  "\t",
  "'",
  "=",
  "-",
  "é",
  "\u{2028}",
  "\u{feff}",
]

type Fragments = List<u8> where 1 <= it.size <= 4
type Wishes = List<Fragments> where it.size <= 4
type Starts = List<u8> where it.size <= 12

test "the CSV has seven fields in each line, and agrees with the ordinary report" (
  parts: Parts,
  starts: Starts,
  wishes: Wishes,
  end: u16,
  minimum: u8,
) with scenarios {
  records = file_of(starts.map(start => {
    Plan { second: start / 3, channel: ["BHZ", "BHN", ",\"\n"][start % 3], factor: 3 }
  }))

  patterns = wishes.map(wish => wish.map(index => fragments[index % fragments.size]).join(""))
  options = shlex.join(patterns.flat_map(pattern => ["-c", pattern[..]]))
  until = Time { micros: 1_709_294_400_000_001 + Int(end) * 1501 }  // up to 99 s after noon
  command = "coverage --from 2024-03-01T12:00:00 --to {until} --min {minimum % 101} {options} a"
  with_tool(() => {
    write_file("a", records + parts.flat_map(part => part.bytes()))
    (ordinary, found) = (run_command(command), run_command("{command} --csv"))
    expect found.exit_code == ordinary.exit_code and found.exit_code != 2
    expect found.stderr
      == ordinary.stderr + if found.exit_code == 3 { "{some_left_out}\n" } else { "" }

    cells = csv.rows(found.stdout, ',')
    expect found.stdout.starts_with(csv_of([])) and cells[1..] == rows_for(ordinary.stdout)
    expect found.stdout.count("\n") == cells.size and not found.stdout.has('\r')
  })
}
