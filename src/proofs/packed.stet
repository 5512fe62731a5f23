part of packed

proof fn wide_load(bytes: [u8], width: Int, mask: u64, index: Int) {
  require 1 <= width <= 7, mask == (1 << (8 * width)) - 1, index >= 0
  claim if index * width + 8 <= bytes.size {
    bytes.load_le64(index * width) & mask == number_at(bytes, width, index)
  }
}

proof fn padded_load(bytes: [u8], width: Int, mask: u64, index: Int) {
  require 1 <= width <= 7, mask == (1 << (8 * width)) - 1, index >= 0
  require (index + 1) * width <= bytes.size <= Size.max_items()
  claim bytes[index * width..].load_le64_padded() & mask == number_at(bytes, width, index) by {
    word = bytes[index * width..].load_le64_padded()

    masked_bytes(word, width, mask)
  }
}

proof fn masked_bytes(word: u64, width: Int, mask: u64) {
  require 1 <= width <= 7, mask == (1 << (8 * width)) - 1
  claim word & mask
    == Int(u8.wrap(word))
      + (if width > 1 { Int(u8.wrap(word >> 8)) << 8 } else { 0 })
      + (if width > 2 { Int(u8.wrap(word >> 16)) << 16 } else { 0 })
      + (if width > 3 { Int(u8.wrap(word >> 24)) << 24 } else { 0 })
      + (if width > 4 { Int(u8.wrap(word >> 32)) << 32 } else { 0 })
      + (if width > 5 { Int(u8.wrap(word >> 40)) << 40 } else { 0 })
      + (if width > 6 { Int(u8.wrap(word >> 48)) << 48 } else { 0 })
}

// A number depends only on its own bytes, wherever they are.
pub proof fn same_numbers(part: [u8], whole: [u8], width: Int, first: Int, count: Int) {
  require 1 <= width <= 7, first >= 0, count >= 0
  require count * width <= part.size, (first + count) * width <= whole.size
  require every at in 0..count * width { part[at] == whole[first * width + at] }
  claim every index in first..first + count {
    number_at(whole, width, index) == number_at(part, width, index - first)
  }
}
