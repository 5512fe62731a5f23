expect [0, 1, 256, 257, 65_536, 65_537].map(limit => width_below(limit)) == [1, 1, 1, 2, 2, 3]
expect width_below((1 << 32) + 1) == 5 and width_below(1 << 56) == 7

test "the largest number of each width fits anywhere, and leaves its neighbors alone" {
  width = each(1..=7)
  largest = (1 << (8 * width)) - 1
  for chosen in 0..10 {
    var numbers = Packed.zeros(10, width)
    numbers.set(chosen, largest)
    for index in 0..10 {
      expect numbers.get(index) == if index == chosen { largest } else { 0 }
    }
  }
}

test "a mask has a bit for each number that's in a range" {
  width = each(1..=4)
  largest = (1 << (8 * width)) - 1
  numbers = List.filled_by(150, index => largest * (index * 7 % 11) / 10)
  packed = Packed.of(numbers, largest + 1)
  (low, high) = each((0, 1), (largest / 5, largest / 2), (largest / 2, largest + 1))
  for from in [0, 3, 85, 86, 87, 149] {
    mask = packed.mask_of_range(from, low, high)
    for bit in 0..64 {
      expect ((mask >> bit) & 1 == 1) == (numbers.get(from + bit) is some(n) and low <= n < high)
    }
  }
}

test "it behaves like a List" (width: Width, writes: List<(u8, u64)>) {
  var numbers = Packed.zeros(12, width), model = List.filled(12, 0)
  for (place, bits) in writes {
    number = Int(bits % (u64(1) << (8 * width)))
    numbers.set(Int(place) % 12, number)
    model[Int(place) % 12] = number
  }

  expect List.filled_by(12, index => Int(numbers.get(index))) == model

  for index in 0..11 {
    expect numbers.get_two(index) == (numbers.get(index), numbers.get(index + 1))
  }

  var visited = List<(Int, Int)>()
  numbers.for_each(3, 12, (index, number) => visited.push((index, number)))
  expect visited == List.filled_by(9, offset => (3 + offset, model[3 + offset]))
}
