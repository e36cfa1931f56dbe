// The one place where bytes become numbers. Nothing is ever swapped in place, and each number is
// read straight from the file's bytes, so a byte order can't be applied twice.

pub type ByteOrder = big | little

pub fn ByteOrder.u16_at(self, bytes: [u8], at: Size) -> u16 {
  require at + 2 <= bytes.size

  match self {
    :big => bytes.load_be16(at)
    :little => bytes.load_le16(at)
  }
}

pub fn ByteOrder.u32_at(self, bytes: [u8], at: Size) -> u32 {
  require at + 4 <= bytes.size

  match self {
    :big => bytes.load_be32(at)
    :little => bytes.load_le32(at)
  }
}

pub fn ByteOrder.i16_at(self, bytes: [u8], at: Size) -> i16 {
  require at + 2 <= bytes.size

  i16.wrap(@u16_at(bytes, at))
}

pub fn ByteOrder.i32_at(self, bytes: [u8], at: Size) -> i32 {
  require at + 4 <= bytes.size

  i32.wrap(@u32_at(bytes, at))
}
