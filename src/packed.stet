// A list of whole numbers that gives each only as many bytes as the largest of them needs. It lets
// a short sequence have small positions, without putting a limit on a long one.

// The bytes that one number takes. Seven hold an index into any list.
pub type Width = Int where 1 <= it <= 7

// Returns the fewest bytes that hold each number from 0 up to, but not including, limit.
pub fn width_below(limit: Size) -> Width {
  claim limit <= 1 << (8 * result)
  claim result == 1 or limit > 1 << (8 * (result - 1))

  for width in 1..7 {
    if limit <= 1 << (8 * width) { return width }
  }

  7
}

// There's no padding after the last number, so that a table can fill its budget exactly.
pub type Packed { bytes: List<u8>, pub readonly width: Width, pub readonly size: Size }

pub fn Packed.zeros(size: Size, width: Width) -> Packed {
  claim result.size == size and result.byte_count() == size * width

  Packed { bytes: List.filled(size * width, u8(0)), width, size }
}

// Each number has to be below limit.
pub fn Packed.of(numbers: [Size], limit: Size) -> Packed {
  var packed = Packed.zeros(numbers.size, width_below(limit))
  for index, number in numbers { packed.set(index, number) }
  packed
}

pub fn Packed.byte_count(self) -> Size { @bytes.size }

pub inline fn Packed.get(self, index: Int) -> Size {
  require 0 <= index < @size

  at = index * @width
  word = if at + 8 <= @bytes.size { @bytes.load_le64(at) } else { short_word(@bytes[at..]) }
  Int(word & ((u64(1) << (8 * @width)) - 1))
}

// Calls visit with each index in from..to and its number. The usual widths get loops of their own.
pub inline fn Packed.for_each(self, from: Size, to: Size, visit: fn(Size, Size)) {
  require from <= to <= @size

  bytes = @bytes[from * @width..to * @width]
  match @width {
    1 => for at, byte in bytes { visit(from + at, byte) }
    2 => for at in 0..bytes.size / 2 { visit(from + at, bytes.load_le16(2 * at)) }
    3 => for at in 0..bytes.size / 3 {
      visit(from + at, Int(bytes.load_le16(3 * at)) | (Int(bytes[3 * at + 2]) << 16))
    }
    else => for index in from..to { visit(index, @get(index)) }
  }
}

pub inline fn Packed.set(edit self, index: Int, number: Size) {
  require 0 <= index < @size, number < 1 << (8 * @width)

  at = index * @width
  for byte in 0..@width { @bytes[at + byte] = u8.wrap(number >> (8 * byte)) }
}

// Reads the last few bytes of a list as a little-endian number.
fn short_word(bytes: [u8]) -> u64 {
  var word: u64 = 0
  for byte in reverse bytes { word = (word << 8) | u64(byte) }
  word
}
