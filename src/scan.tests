import tasks
import ./made_up { Plan }
import ./problems { Problem }

// Returns each piece's size, and its problem if it has one.
fn pieces(file: [u8]) -> List<(Int, Problem?)> {
  var found = List<(Int, Problem?)>(), at = 0
  while at < file.size {
    piece = next_piece(file[at..])
    problem = if piece.finding is :unusable(reason, _) { some(reason) } else { none }
    found.push((piece.size, problem))
    at += piece.size
  }

  found
}

fn good() -> List<u8> { Plan {}.bytes() }

test "records may differ in length and byte order" {
  file = made_up.file_of([Plan { size_exponent: 12 }, Plan { size_exponent: 7 }.little(), Plan {}])
  expect pieces(file) == [(4096, none), (128, none), (256, none)]
}

test "an unsupported record is passed over whole" {
  expect pieces(Plan { encoding: 11 }.bytes() + good())
    == [(256, :unsupported(:encoding(11))), (256, none)]
}

test "reading goes on after damage of any length" {
  expect pieces(good() + "junk!".bytes + good())
    == [(256, none), (5, :damaged(:not_a_record)), (256, none)]
  expect pieces(Plan { day: 0 }.bytes() + good()) == [(256, :damaged(:bad_time)), (256, none)]
  expect pieces(good() + good()[..100]) == [(256, none), (100, :damaged(:cut_short))]
}

test "a record that lost its tail doesn't take the next one for its samples" {
  full = Plan { samples: List.filled(48, i32(1)) }.bytes()
  for size in 1..256 {
    found = pieces(full[..size] + good() + good())
    expect found is [(lost, some(:damaged(_))), (256, none), (256, none)] and lost == size
  }
}

test "short records aren't lost where a cut record's samples should have been" {
  long = Plan { size_exponent: 10, samples: List.filled(120, i32(1)) }.bytes()
  expect pieces(long[..256] + good() + good() + good())
    == [(256, :damaged(:runs_into_next)), (256, none), (256, none), (256, none)]
}

test "a record that just fills a cut one isn't taken for its samples" {
  full = Plan { size_exponent: 9, samples: List.filled(112, i32(1)) }.bytes()
  expect pieces(full[..256] + good()) == [(256, :damaged(:runs_into_next)), (256, none)]
}

test "a length that's too large doesn't swallow the records after it" {
  var file = good() + good() + good()
  file[54] = 9
  expect pieces(file) == [(256, :damaged(:runs_into_next)), (256, none), (256, none)]
}

test "a record whose samples spell another is damaged" {
  var file = Plan { size_exponent: 9, samples: List.filled(112, i32(0)) }.bytes() + good()
  file[128..384].copy_from(good())
  expect pieces(file)
    == [(128, :damaged(:runs_into_next)), (256, none), (128, :damaged(:not_a_record)), (256, none)]
}

test "the same samples in the other byte order spell nothing, and are read" {
  inner = good()
  plan = Plan {
    size_exponent: 9,
    samples: List.filled_by(64, i => i32.wrap(inner.load_be32(4 * i))),
  }

  expect pieces(plan.bytes())[0] == (64, :damaged(:runs_into_next))
  expect pieces(plan.little().bytes()) == [(512, none)]
}

test "a record that the file's end cuts short counts once its chain of blockettes is there" {
  plan = Plan { extra_micros: 3, encoding: each(3, 11), size_exponent: each(8, 20) }
  inner = each(plan, plan.little()).bytes()
  for kept in 1..=128 {
    found = pieces(good()[..256 - kept] + inner[..kept])
    if kept < 64 {
      expect found == [(256, none)]
    } else {
      expect found == [(256 - kept, :damaged(:runs_into_next)), (kept, :damaged(:cut_short))]
    }
  }
}

test "a record counts if only its first byte is inside another" {
  expect pieces(good()[..255] + good()[..56])
    == [(255, :damaged(:runs_into_next)), (56, :damaged(:cut_short))]
}

test "a real header is a scrap if it runs on into a record that begins at the cut one's end" {
  inner = Plan { extra_micros: 3 }.bytes()
  next = Plan { channel: "LOG", encoding: each(3, 0) }.bytes()

  // Its head has 64 bytes, and any bytes will do for the last four.
  for kept in 1..=128 {
    cut = good()[..256 - kept] + inner[..kept]
    expect pieces(cut + next)[0]
      == if kept < 64 { (256, none) } else { (256 - kept, :damaged(:runs_into_next)) }
    expect pieces(cut + next[..56])[0] == pieces(cut)[0]

    // With less than a head after it, the header counts.
    if kept >= 60 {
      expect pieces(cut + next[..55])[0] == (256 - kept, :damaged(:runs_into_next))
    }
  }
}

test "a cut record that couldn't be sound is still samples, and alone it's still cut short" {
  inner = each(
    Plan { year: 0, day: 1, correction: -2_000_000_000 },
    Plan { samples: List.filled(49, i32(1)) },
    Plan { year: 9990, factor: -32_768, multiplier: -32_768 },
  ).bytes()
  expect pieces(good()[..128] + inner[..128]) == [(256, none)]
  expect pieces(inner[..128]) == [(128, :damaged(:cut_short))]
}

test "a changed byte never costs the records around it" (position: u8, byte: u8, is_little: Bool) {
  plan = Plan { extra_micros: 3 }
  var middle = if is_little { plan.little().bytes() } else { plan.bytes() }
  middle[position % 80] = byte
  file = good() + middle + good()
  found = tasks.isolated(limits: tasks.Limits { cpu: :total(1s) }, () => pieces(file))
  expect found is [(256, none), .., (256, none)]
  expect found.sum(piece => piece.0) == 768
}

type Exponent = u8 where 7 <= it <= 11
type Exponents = List<Exponent> where 1 <= it.size <= 16

test "a cut record is reported, and costs none of the records after it, whatever their lengths" (
  exponent: Exponent,
  count: u16,
  later: Exponents,
) {
  size = 1 << Int(exponent)
  room = (size - 64) / 4
  cut = Plan { size_exponent: exponent, samples: List.filled(room - count % room, i32(1)) }.bytes()
  rest = made_up.file_of(later.map(size_exponent => Plan { size_exponent }))
  for kept in 64..size by 64 {
    found = pieces(cut[..kept] + rest)
    expect found[0] is (lost, some(:damaged(_))) and lost == kept
    expect found[1..].all(piece => piece.1 is none)
    expect found[1..].map(piece => piece.0) == later.map(each => 1 << Int(each))
  }
}

// A record that's full of samples, of which the file has only a part if it's cut.
data Written { exponent: Exponent, is_little: Bool, is_steim: Bool, cut: u16? }
type Writes = List<Written> where it.size <= 8

fn Written.bytes(self) -> List<u8> {
  size = 1 << Int(@exponent)
  plan = Plan {
    size_exponent: @exponent,
    encoding: if @is_steim { 11 } else { 3 },
    samples: List.filled((size - 64) / 4, i32(1)),
  }

  var bytes = if @is_little { plan.little().bytes() } else { plan.bytes() }

  // Cuts fall on multiples of 64, so that the remains often add up to a record's length.
  if @cut is some(cut) { bytes.truncate(64 + 64 * (cut % (size / 64 - 1))) }
  bytes
}

test "just the records that were written whole are found, however many were cut" (writes: Writes) {
  var file = List<u8>(), whole = List<(Int, Int)>()
  for written in writes {
    bytes = written.bytes()
    if written.cut is none { whole.push((file.size, bytes.size)) }
    file += bytes
  }

  var found = List<(Int, Int)>(), at = 0
  for (size, problem) in pieces(file) {
    if problem is not some(:damaged(_)) { found.push((at, size)) }
    at += size
  }

  expect found == whole
}

// Bytes in a record that can be misread once other records follow it.
type Decoy =
  | nothing
  | header(place: u16, skips_one: Bool)     // a fixed header whose first blockette is past the end
  | blockette(place: u16, skips_one: Bool)  // one whose chain goes on past the end
  | other_order(Exponent)                   // a blockette 1000 for the header's other byte order

data Decoyed { is_little: Bool, is_steim: Bool, decoy: Decoy }
type Decoys = List<Decoyed> where it.size <= 6

// Returns 1,024 bytes with a date that exists in both byte orders. The first blockette is at byte
// 513, or at 258 for the other order.
fn Decoyed.bytes(self) -> List<u8> {
  plan = Plan {
    year: 2056,
    day: 1,
    size_exponent: 10,
    first_blockette: 513,
    encoding: if @is_steim { 11 } else { 3 },
    is_header_little: @is_little,
  }

  var bytes = plan.bytes()
  match @decoy {
    :nothing => {}
    :header(place, skips_one) | :blockette(place, skips_one) => {
      at = 972 - Int(place) % 400
      link = (if skips_one { 2048 } else { 1024 }) + 513 - at
      first_blockette = if @decoy is :header(_, _) { link } else { 48 }
      bytes[at..at + 52].copy_from(concat([
        Plan { ..plan, first_blockette, samples: [] }.bytes()[..48],
        made_up.number(100, 2, @is_little),
        made_up.number(link, 2, @is_little),
      ]))
    }
    :other_order(exponent) => {
      bytes[258..265].copy_from(made_up.number(1000, 2, not @is_little) + [0, 0, 10, 0, exponent])
    }
  }

  bytes
}

test "records that are read alone are read the same when they're joined" (drawn: Decoys) {
  whole = drawn
    .map(record => record.bytes())
    .filter(bytes => { pieces(bytes) is [(_, none | some(:unsupported(_)))] })

  expect whole.size >= drawn.count(record => record.decoy is not :other_order(_))
  expect pieces(whole.flat_map(bytes => bytes)) == whole.flat_map(bytes => pieces(bytes))
}

test "the records after one don't change its byte order" {
  is_little = each(false, true)
  record = Decoyed { is_little, is_steim: false, decoy: :other_order(11) }.bytes()
  expect pieces(record) == [(1024, none)]
  expect pieces(record + record + record) == [(1024, none), (1024, none), (1024, none)]
}

// A control header's numbers may be padded with zeros or with spaces.
expect other_format("000001V  10  18 2.408~~~") == :full_seed

test "every way to begin a volume is recognized, and nothing like it" {
  sequence = each("000001", "     1")
  kind = each("005", "008", "010", "  5", "  8", " 10")
  expect other_format("{sequence}V {kind}") == :full_seed
  expect other_format("{sequence}D {kind}") is none
  expect other_format("      V {kind}") is none
  expect other_format("{sequence}V    ") is none
}
