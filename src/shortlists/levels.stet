// Makes each level in turn, in whichever of three ways suits it.

part of shortlists

// A floor is high if the window's top count is less than this many times as much. A range can be as
// little as a third of its window, and a value is seldom spread evenly, so it might not beat that.
const safe_lead = 5

// A level is worth a scan if more than one window in this many has a high floor. A mode that meets
// one has to read its ragged ends, which takes tens of times as long. So even that few would take
// most of the queries' time.
const windows_per_high_floor = 16

// What a level's windows list: the values that occur at least `needed` times, up to `room` of them.
// Most levels are merged from the one below, which is faster than scanning the items but keeps its
// high floors. With `may_rescan`, a level is scanned afresh if those floors have got in the way.
pub data LevelPlan { needed: Int, room: Size, may_rescan: Bool } where needed >= 1

// The first level has a stride of 2^first_shift, and is always scanned.
pub fn Shortlists.new(
  occurrences: Occurrences,
  first_shift: Size,
  plan_for: fn(Size) -> LevelPlan,
) -> Shortlists {
  claim result.is_for(occurrences.ids)

  // If there's room for every value, a floor only rises by merging.
  claim every shift in 0..63 {
    result.highest_floor(shift) == 0
      or plan_for(1 << shift).room < occurrences.id_count()
      or result.highest_floor(shift)
        <= max(plan_for(1 << shift).needed - 1, 2 * result.highest_floor(shift - 1))
  }

  var levels = List<Level>(), was_merged = false
  for shift in first_shift..occurrences.size().bit_width() {
    invariant levels.size == shift - first_shift

    invariant every nth, level in levels {
      plan_for(1 << (first_shift + nth)).room < occurrences.id_count()
        or level.highest_floor <= max(
          plan_for(1 << (first_shift + nth)).needed - 1,
          if nth == 0 { 0 } else { 2 * levels[nth - 1].highest_floor },
        )
    }

    stride = 1 << shift
    plan = plan_for(stride)
    highest_count = max(plan.needed, min(strides_per_window * stride, occurrences.size()))
    width = width_below(max(highest_count + 1, occurrences.id_count()))
    wants_scan = plan.may_rescan
      and was_merged
      and shift <= highest_scanned_shift
      and levels[levels.size - 1].has_high_floors()
    was_merged = false
    parts = if occurrences.cap_for(strides_per_window * stride) < plan.needed {
      empty_level(occurrences, stride, plan, width)
    } else if levels.last() is some(below) and not wants_scan {
      was_merged = true
      merge_level(occurrences, stride, plan, width, below)
    } else {
      scan_level(occurrences, stride, plan, width)
    }

    levels.push(Level(parts, width, proof_only(Windows { ids: occurrences.ids, stride })))
  }

  Shortlists { first_shift, levels }
}

fn Level.has_high_floors(self) -> Bool {
  window_count = @starts.size - 1
  var high_count = 0
  for window in 0..window_count {
    shortlist = @shortlist(window)
    high_count += Int(safe_lead * shortlist.floor() > shortlist.count_at(0))
  }

  windows_per_high_floor * high_count > window_count
}

// Makes a level in which no value occurs often enough to be listed.
fn empty_level(
  occurrences: Occurrences,
  stride: Size,
  plan: LevelPlan,
  width: Width,
) -> List<LevelPart> {
  spec windows = Windows { ids: occurrences.ids, stride }
  proved require occurrences.is_cap(plan.needed - 1, strides_per_window * stride)
  claim are_joined(result, width, windows)
  claim every part in result { part.has_floors_within(occurrences, plan, 0) }

  var part = LevelPart(occurrences, stride, 0, width), tallies = List<Tally>()
  for window in 0..occurrences.size().ceil_div(stride) {
    invariant part.is_at(windows, 0, window, width) and tallies.size == 0

    part.add(edit tallies, 0, plan)
  }

  [part]
}
