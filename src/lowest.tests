import random

test "it finds the lowest id of any range, up to a limit" {
  var rng = random.new(1)
  numbers = List.filled_by(200, _ => rng.below(1000))
  ids = Packed.of(numbers, 1000)
  lowest = Lowest(ids, 1000)
  limit = each(20, 1000)
  for to in 0..=200 {
    for from in 0..=to {
      expect lowest.id_in(ids, from, to, limit) == min(numbers[from..to].min() else limit, limit)
    }
  }
}
