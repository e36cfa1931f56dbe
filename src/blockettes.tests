// Returns 512 bytes with these big-endian blockettes, each as its offset, type, link and body.
fn chain(links: [(Int, u16, u16, [u8; 4])]) -> List<u8> {
  var bytes = List.filled(512, u8(0))
  for (at, kind, next, body) in links {
    bytes.store_be16(at, kind)
    bytes.store_be16(at + 2, next)
    bytes[at + 4..at + 8].copy_from(body)
  }

  bytes
}

fn read_chain(links: [(Int, u16, u16, [u8; 4])]) -> Blockettes {
  read_blockettes(chain(links), :big, 48)
}

const int32_in_256: [u8; 4] = [3, 1, 8, 0]
const seven_early: [u8; 4] = [90, 0xf9, 0, 0]

test "blockettes 1000 and 1001 are found among others" {
  expect read_chain([
    (48, 1001, 56, seven_early),
    (56, 100, 80, [1; 4]),
    (80, 1000, 0, int32_in_256),
  ])
    == Blockettes {
      layout: Layout { encoding: 3, sample_order: :big, record_size: 256 },
      fine_timing: FineTiming { quality: 90, extra_micros: -7 },
      end: 88,
    }
}

test "a little-endian chain" {
  bytes = List.filled(48, u8(0)) + [0xe8, 0x03, 56, 0, 1, 0, 12, 0, 0xf4, 0x01, 0, 0]
  expect read_blockettes(bytes, :little, 48) == Blockettes {
    layout: Layout { encoding: 1, sample_order: :little, record_size: 4096 },
    fine_timing: none,
    end: 60,
  }
}

test "a chain can't loop, overlap itself or leave its record" {
  expect read_chain([(48, 1000, each(20, 48, 52, 300), int32_in_256)]) fails :bad_chain
}

test "each other kind of damage is named" {
  expect read_chain([(48, 1000, 510, int32_in_256)]) fails :cut_short
  expect read_chain([(48, 1001, 0, seven_early)]) fails :no_blockette_1000
  expect read_blockettes(chain([]), :big, 0) fails :no_blockette_1000
  expect read_chain([
    (48, 1000, 56, int32_in_256),
    (56, 1000, 0, int32_in_256),
  ]) fails :repeated_blockette
  expect read_chain([
    (48, 1001, 56, seven_early),
    (56, 1001, 0, seven_early),
  ]) fails :repeated_blockette
  expect read_chain([(48, 1000, 0, [3, 2, 8, 0])]) fails :bad_word_order
  expect read_chain([(48, 1000, 0, [3, 1, 5, 0])]) fails :bad_length
  expect read_chain([(48, 1000, 0, [3, 1, 21, 0])]) fails :bad_length
}
