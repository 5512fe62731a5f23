expect [0, 1, 256, 257, 65_536, 65_537].map(limit => width_below(limit)) == [1, 1, 1, 2, 2, 3]
expect width_below((1 << 32) + 1) == 5 and width_below(1 << 56) == 7

test "the largest number of each width fits anywhere, and leaves its neighbors alone" {
  width = each(1..=7)
  largest = (1 << (8 * width)) - 1
  for chosen in 0..10 {
    var numbers = Packed.zeros(10, width)
    numbers.set(chosen, largest)
    for index in 0..10 {
      expect numbers.get(index) == if index == chosen { largest } else { 0 }
    }
  }
}

test "it behaves like a List" (width: Width, writes: List<(u8, u64)>) {
  var numbers = Packed.zeros(12, width), model = List.filled(12, 0)
  for (place, bits) in writes {
    number = Int(bits % (u64(1) << (8 * width)))
    numbers.set(Int(place) % 12, number)
    model[Int(place) % 12] = number
  }

  expect List.filled_by(12, index => Int(numbers.get(index))) == model

  for index in 0..11 {
    expect numbers.get_two(index) == (numbers.get(index), numbers.get(index + 1))
  }

  var visited = List<(Int, Int)>()
  numbers.for_each(3, 12, (index, number) => visited.push((index, number)))
  expect visited == List.filled_by(9, offset => (3 + offset, model[3 + offset]))
}
