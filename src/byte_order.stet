// The one place where bytes become numbers. Nothing is ever swapped in place, and each number is
// read straight from the file's bytes, so a byte order can't be applied twice.

pub type ByteOrder = big | little

pub fn ByteOrder.other(self) -> ByteOrder {
  if self is :big { :little } else { :big }
}

// What two or four bytes mean as a number without a sign.
pub spec fn unsigned(order: ByteOrder, bytes: [u8], at: Int, width: Int) -> Int {
  require width == 2 or width == 4, 0 <= at, at + width <= bytes.size

  (first, last) = (Int(bytes[at]), Int(bytes[at + width - 1]))
  if width == 2 {
    return if order is :big { first * 0x100 + last } else { last * 0x100 + first }
  }

  (second, third) = (Int(bytes[at + 1]), Int(bytes[at + 2]))
  match order {
    :big => first * 0x100_0000 + second * 0x1_0000 + third * 0x100 + last
    :little => last * 0x100_0000 + third * 0x1_0000 + second * 0x100 + first
  }
}

// What they mean in two's complement.
pub spec fn signed(order: ByteOrder, bytes: [u8], at: Int, width: Int) -> Int {
  require width == 2 or width == 4, 0 <= at, at + width <= bytes.size

  value = unsigned(order, bytes, at, width)
  range = if width == 2 { 0x1_0000 } else { 0x1_0000_0000 }
  if value < range / 2 { value } else { value - range }
}

// Whether a field of `a` has the bytes of the same field of `b`, backward.
pub spec fn is_reversed(a: [u8], b: [u8], at: Int, width: Int) -> Bool {
  (width == 2 or width == 4)
    and 0 <= at
    and at + width <= a.size
    and at + width <= b.size
    and a[at] == b[at + width - 1]
    and a[at + width - 1] == b[at]
    and (width == 2 or (a[at + 1] == b[at + 2] and a[at + 2] == b[at + 1]))
}

pub fn ByteOrder.u16_at(self, bytes: [u8], at: Size) -> u16 {
  require at + 2 <= bytes.size
  claim result == unsigned(self, bytes, at, 2)

  match self {
    :big => bytes.load_be16(at)
    :little => bytes.load_le16(at)
  }
}

pub fn ByteOrder.u32_at(self, bytes: [u8], at: Size) -> u32 {
  require at + 4 <= bytes.size
  claim result == unsigned(self, bytes, at, 4)

  match self {
    :big => bytes.load_be32(at)
    :little => bytes.load_le32(at)
  }
}

pub fn ByteOrder.i16_at(self, bytes: [u8], at: Size) -> i16 {
  require at + 2 <= bytes.size
  claim result == signed(self, bytes, at, 2)

  i16.wrap(@u16_at(bytes, at))
}

pub fn ByteOrder.i32_at(self, bytes: [u8], at: Size) -> i32 {
  require at + 4 <= bytes.size
  claim result == signed(self, bytes, at, 4)

  i32.wrap(@u32_at(bytes, at))
}
