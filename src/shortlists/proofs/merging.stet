// What the claims mean by the halves of a merged window.

part of shortlists

spec fn Level.is_below(self, occurrences: Occurrences, stride: Int) -> Bool {
  identical(@windows.ids, occurrences.ids) and stride == 2 * @windows.stride
}

spec fn are_halves(
  listed: Map<Size, Halves>,
  ids: Packed,
  from: Int,
  middle: Int,
  to: Int,
) -> Bool {
  every id, halves in listed {
    (if halves.left is some(count) { count == times_in(ids, id, from, middle) })
      and (if halves.right is some(count) { count == times_in(ids, id, middle, to) })
  }
}

spec fn has_id(listed: Map<Size, Halves>, id: Int) -> Bool { 0 <= id <= 1 << 56 and listed.has(id) }
