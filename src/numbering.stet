// Gives each distinct value an id. They're numbered from 0 in the order that they first appear.
//
// The items are taken in waves. All cores look up a wave's items among the values that are known
// so far, and then one core adds those that weren't found, in order.

import parallel
import ./packed { Packed, Width, store, width_below }

const piece_size = 8192
const pieces_per_wave = 16

// Returns the distinct values, in the order of their ids, and the id of each item.
pub fn number_items<T: Key + Copy>(items: [T]) -> (List<T>, Packed) {
  var values = Map<T, ()>(), ids = Packed.zeros(items.size, 1), done = 0
  while done < items.size {
    // Early waves are short, since many of their values are new.
    wave = items[done..].first_items(done.clamp(piece_size, piece_size * pieces_per_wave))
    unknown = look_up(values, wave, ids.width, edit ids.bytes_of(done, done + wave.size))
    for offsets in unknown {
      for offset in offsets {
        id = values.position_or_insert(wave[offset], ())
        if id >> (8 * ids.width) > 0 { ids = ids.widened(done + wave.size) }
        ids.set(done + offset, id)
      }
    }

    done += wave.size
  }

  (values.keys(), ids)
}

// Stores the id of each item that has one. Returns where the others are, in a list for each piece.
fn look_up<T: Key>(
  values: Map<T, ()>,
  items: [T],
  width: Width,
  edit ids: [u8],
) -> List<List<Size>> {
  var unknown = List.filled(items.size.ceil_div(piece_size), List<Size>())
  parallel.each_index(unknown.size, piece => {
    edit piece_ids = ids.chunk_up_to(piece, piece_size * width)
    var offsets = List<Size>(), next_id = 0, is_in_order = false
    for offset, item in items.chunk_up_to(piece, piece_size) {
      // Values that take turns come in the order of their ids, and then need no hashing.
      id = if is_in_order and next_id < values.size and values.key_at(next_id) == item {
        next_id
      } else {
        values.position(item) else {
          offsets.push(piece * piece_size + offset)
          continue
        }
      }

      store(edit piece_ids, width, offset, id)
      (is_in_order, next_id) = (id == next_id, id + 1)
    }

    unknown[piece] = offsets
  })

  unknown
}
