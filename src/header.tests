import codec

fn from_hex(text: Str) -> List<u8> { codec.from_hex(text.replace(" ", "")) else panic("it's hex") }

// One header, worked by hand from the SEED manual in each byte order.
fn big_copy() -> List<u8> {
  concat([
    "000001D ANMO 00BHZIU",
    from_hex("07e8 003c 01 02 03 00 11d7 0064 0028 fffe 02 00 00 01"),
  ]) + from_hex("ffffff06 0040 0030")
}

fn little_copy() -> List<u8> {
  concat([
    "000001D ANMO 00BHZIU",
    from_hex("e807 3c00 01 02 03 00 d711 6400 2800 feff 02 00 00 01"),
  ]) + from_hex("06ffffff 4000 3000")
}

test "both byte orders give the same header" {
  (bytes, order) = each((big_copy(), ByteOrder.big), (little_copy(), ByteOrder.little))
  expect has_signature(bytes)
  expect likelier_order(bytes) == order
  expect channel_name(bytes) == "IU.ANMO.00.BHZ"
  expect read_header(bytes, order) == Header {
    stamp: Stamp { year: 2024, day: 60, hour: 1, minute: 2, second: 3, ticks: 4567 },
    sample_count: 100,
    rate_factor: 40,
    rate_multiplier: -2,
    correction: Correction { ticks: -250, is_applied: true },
    data_offset: 64,
    first_blockette: 48,
  }
}

test "the byte order is found on the days that exist in both" {
  var big = big_copy(), little = little_copy()
  for year in 1900..=2100 {
    for day in [u16(1), 256, 257] {
      big.store_be16(20, u16(year))
      big.store_be16(22, day)
      little.store_le16(20, u16(year))
      little.store_le16(22, day)
      expect likelier_order(big) == :big and likelier_order(little) == :little
    }
  }
}

test "on those days, a first blockette isn't taken to lie inside the header" {
  offset = each(u16(256), 512, 4096)
  var big = big_copy(), little = little_copy()
  for (at, value) in [(20, u16(2056)), (22, 1), (46, offset)] {
    big.store_be16(at, value)
    little.store_le16(at, value)
  }

  expect likelier_order(big) == :big and likelier_order(little) == :little
}

test "no other activity flag says that the correction was applied" {
  var bytes = big_copy()
  bytes[36] = 0b1111_1101
  expect not read_header(bytes, :big).correction.is_applied
}

expect has_signature("      Q\0")
expect not has_signature("000001V ")
expect not has_signature("00000xD ")
expect not has_signature("000001D")

expect code_text(" AB\0\0") == "AB"
expect code_text("  ") == ""
expect code_text("A. \n%") == "A%2E%20%0A%25"
