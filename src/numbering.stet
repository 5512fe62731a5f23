// Gives each distinct value an id. They're numbered from 0 in the order that they first appear.
//
// The items are taken in waves. All cores look up a wave's items among the values that are known
// so far, and then one core adds those that weren't found, in order.

import parallel
import ./packed { Packed, Width, number_at, same_numbers, store }

const piece_size = 8192
const pieces_per_wave = 16

// Where a value first appears, or the number of items if it never does.
pub spec fn first_position<T: Equal + Exact>(items: [T], value: T) -> Int {
  opaque

  claim 0 <= result <= items.size and (result == items.size or items[result] == value)
  claim every position in 0..result { items[position] != value }

  items.find_where(item => item == value) else items.size
}

// Each value appears before `end`, and first does so after the one before it. So no two are equal.
pub spec fn are_in_order<T: Equal + Exact>(values: [T], items: [T], end: Int) -> Bool {
  every id in 0..values.size {
    first_position(items, values[id]) < end and every lower in 0..id {
      first_position(items, values[lower]) < first_position(items, values[id])
    }
  }
}

pub spec fn is_id_of<T: Equal + Exact>(values: [T], id: Int, item: T) -> Bool {
  0 <= id < values.size and values[id] == item
}

// Returns the distinct values, in the order of their ids, and the id of each item.
pub fn number_items<T: Key + Copy>(items: [T]) -> (List<T>, Packed) {
  claim are_in_order(result.0, items, items.size) and result.1.size == items.size
  claim every position, item in items { is_id_of(result.0, result.1.at(position), item) }

  var values = Map<T, ()>(), ids = Packed.zeros(items.size, 1), done = 0
  while done < items.size {
    // The values are those of the items that are done, in the order that they first appear.
    invariant are_in_order(values.keys(), items, done)
    invariant every position in 0..done {
      is_id_of(values.keys(), ids.at(position), items[position])
    }

    // Early waves are short, since many of their values are new.
    end = min(done + done.clamp(piece_size, piece_size * pieces_per_wave), items.size)
    unknown = look_up_wave(values, items, edit ids, done, end)
    for piece, positions in unknown {
      spec start = min(done + piece * piece_size, end)

      invariant every position in 0..end {
        is_id_of(values.keys(), ids.at(position), items[position])
          or (position >= start and unknown[(position - done) / piece_size].has(position))
      }

      add_unknown(
        edit values,
        items,
        edit ids,
        positions,
        end,
        proof_only(start),
        proof_only(min(start + piece_size, end)),
      )
    }

    done = end
  }

  (values.keys(), ids)
}

// The positions are in from..to, in rising order.
spec fn rise_within(positions: [Size], from: Int, to: Int) -> Bool {
  every nth in 0..positions.size {
    from <= positions[nth] < to and every earlier in 0..nth { positions[earlier] < positions[nth] }
  }
}

// Gives ids to the items at these positions, which are the only ones in from..to that lack them.
// No id from `end` on has been stored yet.
fn add_unknown<T: Key + Copy>(
  edit values: Map<T, ()>,
  items: [T],
  edit ids: Packed,
  positions: [Size],
  end: Size,
  from: ProofOnly<Int>,
  to: ProofOnly<Int>,
) {
  from items

  proved require 0 <= from <= to <= end <= items.size and ids.size == items.size
  proved require rise_within(positions, from, to) and are_in_order(values.keys(), items, from)
  proved require every position in 0..to {
    is_id_of(values.keys(), ids.at(position), items[position]) or positions.has(position)
  }

  claim ids.size == items.size and are_in_order(values.keys(), items, to)
  claim every position in 0..end {
    if position < to or is_id_of((old values).keys(), (old ids).at(position), items[position]) {
      is_id_of(values.keys(), ids.at(position), items[position])
    }
  }

  for nth, position in positions {
    spec next = if nth < positions.size { positions[nth] } else { to }

    invariant ids.size == items.size and are_in_order(values.keys(), items, next)
    invariant every other in 0..end {
      if other < next or is_id_of((old values).keys(), (old ids).at(other), items[other]) {
        is_id_of(values.keys(), ids.at(other), items[other])
      }
    }

    spec known = values.keys()
    id = values.position_or_insert(items[position], ())
    prove known.size <= values.size <= known.size + 1
      and is_id_of(values.keys(), id, items[position])
    prove every lower in 0..known.size { values.keys()[lower] == known[lower] }
    if id >> (8 * ids.width) > 0 { ids = ids.widened(end) }
    ids.set(position, id)
  }
}

// Stores the id of each item in from..to that has one. Returns where the others are, in a list for
// each piece.
fn look_up_wave<T: Key + Copy>(
  values: Map<T, ()>,
  items: [T],
  edit ids: Packed,
  from: Size,
  to: Size,
) -> List<List<Size>> {
  proved require from <= to <= items.size and ids.size == items.size
  claim ids.size == items.size and result.size == (to - from).ceil_div(piece_size)
  claim every position in 0..from { ids.at(position) == (old ids).at(position) }
  claim every piece, positions in result {
    rise_within(positions, from + piece * piece_size, min(from + (piece + 1) * piece_size, to))
  }

  claim every position in from..to {
    is_id_of(values.keys(), ids.at(position), items[position])
      or result[(position - from) / piece_size].has(position)
  }

  look_up(values, items[from..to], from, ids.width, edit ids.bytes_of(from, to))
}

fn look_up<T: Key + Copy>(
  values: Map<T, ()>,
  items: [T],
  from: Size,
  width: Width,
  edit ids: [u8],
) -> List<List<Size>> {
  proved require ids.size == items.size * width
  claim result.size == items.size.ceil_div(piece_size)
  claim every piece, positions in result {
    rise_within(
      positions,
      from + piece * piece_size,
      from + min((piece + 1) * piece_size, items.size),
    )
  }

  claim every offset, item in items {
    is_id_of(values.keys(), number_at(ids, width, offset), item)
      or result[offset / piece_size].has(from + offset)
  }

  var unknown = List.filled(items.size.ceil_div(piece_size), List<Size>())
  parallel.each_index(unknown.size, piece => {
    invariant every offset in 0..min(piece * piece_size, items.size) {
      is_id_of(values.keys(), number_at(ids, width, offset), items[offset])
        or unknown[offset / piece_size].has(from + offset)
    }

    spec start = piece * piece_size
    edit piece_ids = ids.chunk_up_to(piece, piece_size * width)
    piece_items = items.chunk_up_to(piece, piece_size)
    unknown[piece] =
      look_up_piece(values, piece_items, from + piece * piece_size, width, edit piece_ids)
    spec stored = piece_ids
    proof { same_numbers(stored, ids, width, start, piece_items.size) }
  })

  unknown
}

inline fn look_up_piece<T: Key + Copy>(
  values: Map<T, ()>,
  items: [T],
  from: Size,
  width: Width,
  edit ids: [u8],
) -> List<Size> {
  claim rise_within(result, from, from + items.size)
  claim every offset, item in items {
    is_id_of(values.keys(), number_at(ids, width, offset), item) or result.has(from + offset)
  }

  var unknown = List<Size>(), next_id = 0, is_in_order = false
  for offset, item in items {
    invariant rise_within(unknown, from, from + offset)
    invariant every done in 0..offset {
      is_id_of(values.keys(), number_at(ids, width, done), items[done]) or unknown.has(from + done)
    }

    // Values that take turns come in the order of their ids, and then need no hashing.
    id = if is_in_order and next_id < values.size and values.key_at(next_id) == item {
      next_id
    } else {
      values.position(item) else {
        unknown.push(from + offset)
        continue
      }
    }

    store(edit ids, width, offset, id)
    (is_in_order, next_id) = (id == next_id, id + 1)
  }

  unknown
}
