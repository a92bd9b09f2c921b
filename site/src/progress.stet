// How much of the past still matters. Only the latest flips that begin some pattern can be part
// of a win, so a race of any length is always in one of a handful of states.
import ./pattern { Pattern, Side, is_hit }

// Whether these flips begin a pattern, and leave some of it still to come.
pub fn is_opening(field: [Pattern], flips: [Side]) -> Bool {
  field.any(pattern => flips.size < pattern.size and pattern[..flips.size] == flips)
}

// The longest run of the latest flips that is an opening. After H H T H, the pattern HTT has
// lost its first try, and its progress is the H that begins a second.
pub fn progress(field: [Pattern], flips: [Side]) -> List<Side> {
  claim result == spec_progress(field, flips)

  for start in 0..flips.size {
    if is_opening(field, flips[start..]) { return flips[start..] }
  }

  []
}

pub spec fn spec_progress(field: [Pattern], flips: [Side]) -> [Side] {
  claim result.size <= flips.size

  if flips.is_empty() or is_opening(field, flips) { return flips }
  spec_progress(field, flips[1..])
}

// Forgetting all but the progress changes neither who the next toss makes a winner, nor the
// progress after it.
pub proof fn progress_is_enough(field: [Pattern], flips: [Side], side: Side) {
  require flips.size < Size.max_items()

  spec kept = spec_progress(field, flips) + [side]
  claim every pattern in field { is_hit(pattern, flips + [side]) == is_hit(pattern, kept) }
  claim spec_progress(field, flips + [side]) == spec_progress(field, kept)

  if not flips.is_empty() and not is_opening(field, flips) {
    progress_is_enough(field, flips[1..], side)
  }
}
