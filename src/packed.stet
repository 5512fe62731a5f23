// A list of whole numbers that gives each only as many bytes as the largest of them needs. It lets
// a short sequence have small positions, without putting a limit on a long one.

import masks

part proofs/packed

// The bytes that one number takes. Seven hold an index into any list.
pub type Width = Int where 1 <= it <= 7

// Returns the fewest bytes that hold each number from 0 up to, but not including, limit.
pub fn width_below(limit: Size) -> Width {
  claim limit <= 1 << (8 * result)
  claim result == 1 or limit > 1 << (8 * (result - 1))

  for width in 1..7 {
    if limit <= 1 << (8 * width) { return width }
  }

  7
}

// There's no padding after the last number, so that a table can fill its budget exactly.
pub type Packed {
  bytes: List<u8>,
  pub readonly width: Width,
  pub readonly size: Size,
  mask: Mask,  // The bits of a wide load that belong to one number.
}
  claim @size == @bytes.size / @width and @mask == (1 << (8 * @width)) - 1

type Mask = u64 where it < 1 << 56

// The number that some bytes hold at an index, with its lowest byte first.
pub spec fn number_at(bytes: [u8], width: Int, index: Int) -> Int {
  opaque

  claim result >= 0

  at = index * width
  byte_at(bytes, at)
    + (if width > 1 { byte_at(bytes, at + 1) << 8 } else { 0 })
    + (if width > 2 { byte_at(bytes, at + 2) << 16 } else { 0 })
    + (if width > 3 { byte_at(bytes, at + 3) << 24 } else { 0 })
    + (if width > 4 { byte_at(bytes, at + 4) << 32 } else { 0 })
    + (if width > 5 { byte_at(bytes, at + 5) << 40 } else { 0 })
    + (if width > 6 { byte_at(bytes, at + 6) << 48 } else { 0 })
}

spec fn byte_at(bytes: [u8], at: Int) -> Int {
  if 0 <= at < bytes.size { bytes[at] } else { 0 }
}

// What claims call the number at an index.
pub spec fn Packed.at(self, index: Int) -> Int { number_at(@bytes, @width, index) }

pub spec fn Packed.all_bytes(self) -> [u8] { @bytes }

pub fn Packed.zeros(size: Size, width: Width) -> Packed {
  claim result.size == size and result.byte_count() == size * width
  claim result.width == width and every index in 0..size { result.at(index) == 0 }

  Packed.of_bytes(List.filled(size * width, u8(0)), width)
}

// Each number has to be below limit.
pub fn Packed.of(numbers: [Int], limit: Size) -> Packed {
  claim result.size == numbers.size
  claim every index, number in numbers { result.at(index) == number }

  width = width_below(limit)
  var bytes = List.filled(numbers.size * width, u8(0))
  store_numbers(edit bytes, width, numbers)
  Packed.of_bytes(bytes, width)
}

// Makes a list from bytes that `store` has filled, which lets several cores each fill a part.
pub fn Packed.of_bytes(take bytes: List<u8>, width: Width) -> Packed {
  claim result.byte_count() == bytes.size and result.width == width
  claim result.size == bytes.size / width
  claim identical(result.all_bytes(), bytes)

  size = bytes.size / width
  Packed { bytes, width, size, mask: (u64(1) << (8 * width)) - 1 }
}

pub fn Packed.byte_count(self) -> Size { @bytes.size }

// The bytes of the numbers in from..to, for `store` to fill.
pub fn Packed.bytes_of(self, from: Size, to: Size) -> edit [u8] {
  @bytes[from * @width..to * @width]
}

// Returns a list of this size with one more byte for each number. It has the first `count` of them.
pub fn Packed.widened(self, count: Size) -> Packed {
  claim result.size == @size and result.width == @width + 1
  claim every index in 0..count { result.at(index) == @at(index) }

  var wider = Packed.zeros(@size, @width + 1)
  @for_each(0, count, (index, number) => {
    invariant every done in 0..index { wider.at(done) == @at(done) }

    wider.set(index, number)
  })

  wider
}

pub inline fn Packed.get(self, index: Size) -> Size {
  claim index < @size and result == @at(index)

  proof wide_load(@bytes, @width, @mask, index)
  at = index * @width
  if at + 8 <= @bytes.size { Int(@bytes.load_le64(at) & @mask) } else { @get_near_end(index) }
}

// Returns the numbers at index and index + 1.
pub inline fn Packed.get_two(self, index: Size) -> (Size, Size) {
  claim index + 1 < @size and result.0 == @at(index) and result.1 == @at(index + 1)

  proof {
    wide_load(@bytes, @width, @mask, index)
    wide_load(@bytes, @width, @mask, index + 1)
  }

  at = index * @width
  if at + @width + 8 > @bytes.size { return (@get_near_end(index), @get_near_end(index + 1)) }
  (Int(@bytes.load_le64(at) & @mask), Int(@bytes.load_le64(at + @width) & @mask))
}

// Reads a number that may have too few bytes after it for one wide load.
fn Packed.get_near_end(self, index: Size) -> Size {
  require index < @size
  claim result == @at(index) by { padded_load(@bytes, @width, @mask, index) }

  Int(@bytes[index * @width..].load_le64_padded() & @mask)
}

pub inline fn Packed.prefetch_at(self, index: Int) { @bytes.prefetch(index * @width) }

// Starts to fetch the first few hundred bytes of from..to.
pub inline fn Packed.prefetch(self, from: Size, to: Size) {
  for at in from * @width..min(to * @width, from * @width + 768) by 64 { @bytes.prefetch(at) }
}

// Calls visit with each index in from..to and its number. The usual widths get loops of their own.
pub inline fn Packed.for_each(self, from: Size, to: Size, visit: fn(Int, Size)) {
  require from <= to <= @size

  bytes = @bytes[from * @width..to * @width]
  match @width {
    1 => for at, byte in bytes { visit(from + at, byte) }
    2 => for at in 0..bytes.size / 2 { visit(from + at, @load_part(bytes, 2, from, to, at)) }
    3 => for at in 0..bytes.size / 3 { visit(from + at, @load_part(bytes, 3, from, to, at)) }
    else => for index in from..to { visit(index, @get(index)) }
  }
}

// Reads from the bytes of from..to. It's load_short, with the claim that for_each's callers need.
inline fn Packed.load_part(self, bytes: [u8], width: Width, from: Size, to: Size, at: Int) -> u32 {
  spec is_part =
    width == @width and from <= to <= @size and bytes == @bytes[from * width..to * width]
  claim if is_part and width is 2 | 3 and 0 <= at < to - from { result == @at(from + at) }

  load_short(bytes, width, at)
}

// Returns a bit for each of the 64 numbers from `from` on, which is set if it's in low..high. There
// may be fewer numbers left than that.
pub inline fn Packed.mask_of_range(self, from: Size, low: Size, high: Size) -> u64 {
  require low <= high <= 1 << (8 * @width)
  claim every bit in 0..64 {
    has_bit(result, bit) == (from + bit < @size and low <= @at(from + bit) < high)
  }

  if from + 64 <= @size {
    row = @bytes[from * @width..]

    if @width == 2 { return mask_of_row(row[..128], 2, u32(low), u32(high)) }
    if @width == 3 { return mask_of_row(row[..192], 3, u32(low), u32(high)) }
  }

  var mask: u64 = 0
  @for_each(from, min(from + 64, @size), (index, number) => {
    invariant every bit in 0..64 {
      has_bit(mask, bit) == (from + bit < index and low <= @at(from + bit) < high)
    }

    prove number == @at(index)
    mask |= u64((low <= number) & (number < high)) << (index - from)
  })

  mask
}

inline fn mask_of_row(row: [u8], width: Width, low: u32, high: u32) -> u64 {
  claim if width is 2 | 3 {
    every lane in 0..64 {
      has_bit(result, lane) == (low <= number_at(row, width, lane) < high)
    }
  }

  masks.bitmask_x64(
    lane => (low <= load_short(row, width, lane)) & (load_short(row, width, lane) < high)
  )
}

// Reads a number that's two or three bytes wide. Pass the width as a literal.
inline fn load_short(bytes: [u8], width: Width, index: Int) -> u32 {
  claim if width is 2 | 3 { result == number_at(bytes, width, index) }

  low = u32(bytes.load_le16(width * index))
  if width == 2 { low } else { low | (u32(bytes[width * index + 2]) << 16) }
}

// Whether `lowest` is the lowest number in from..to, or is `limit` if that's lower.
pub spec fn Packed.is_lowest(self, lowest: Int, from: Int, to: Int, limit: Int) -> Bool {
  lowest <= limit
    and (every index in from..to { lowest <= @at(index) })
    and (lowest == limit or any index in from..to { lowest == @at(index) })
}

// Returns the lowest number in from..to, or `limit` if that's lower.
pub simd fn Packed.lowest(self, from: Size, to: Size, limit: Size) -> Size {
  claim @is_lowest(result, from, to, limit)

  var lowest = limit
  @for_each(from, to, (index, number) => {
    invariant @is_lowest(lowest, from, index, limit)

    lowest = min(lowest, number)
  })

  lowest
}

// How many parts to cut the list into for several cores, if each part needs scratch space for
// every number below `limit`. That only pays if the scratch space is small beside the part.
pub fn Packed.parts_for(self, limit: Size) -> Size { (@size / (4 * limit + 65_536)).clamp(1, 4) }

pub inline fn Packed.set(edit self, index: Int, number: Size) {
  claim @size == old @size and @width == old @width
  claim 0 <= index < @size and @at(index) == number
  claim every other in 0..@size { other == index or @at(other) == (old self).at(other) }

  store(edit @bytes, @width, index, number)
}

pub inline fn store(edit bytes: [u8], width: Width, index: Int, number: Size) {
  require number < 1 << (8 * width)
  claim bytes.size == old bytes.size and 0 <= index and (index + 1) * width <= bytes.size
  claim number_at(bytes, width, index) == number
  claim every other: Int {
    other == index or number_at(bytes, width, other) == number_at(old bytes, width, other)
  }

  match width {
    1 => bytes[index] = u8(number)
    2 => bytes.store_le16(2 * index, u16(number))
    3 => {
      bytes.store_le16(3 * index, u16.wrap(number))
      bytes[3 * index + 2] = u8(number >> 16)
    }
    else => for byte in 0..width { bytes[width * index + byte] = u8.wrap(number >> (8 * byte)) }
  }
}

pub fn store_numbers(edit bytes: [u8], width: Width, numbers: [Int]) {
  require bytes.size == numbers.size * width
  claim every index, number in numbers { number_at(bytes, width, index) == number }

  match width {
    2 => for index, number in numbers { store(edit bytes, 2, index, number) }
    3 => for index, number in numbers { store(edit bytes, 3, index, number) }
    else => for index, number in numbers { store(edit bytes, width, index, number) }
  }
}

// Stores the numbers from the index `first` on.
pub inline fn store_from(edit bytes: [u8], width: Width, first: Size, numbers: [Int]) {
  claim every index in first..first + numbers.size {
    number_at(bytes, width, index) == numbers[index - first]
  }

  claim every index in 0..bytes.size / width {
    first <= index < first + numbers.size
      or number_at(bytes, width, index) == number_at(old bytes, width, index)
  }

  end = first + numbers.size
  store_numbers(edit bytes[first * width..end * width], width, numbers)
}
