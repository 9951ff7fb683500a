// Defines the routes that are worth searching. A direct route travels to the change, and then makes
// all of it there. It never erases on a side that's already right, or types a wrong letter.
import ./buffer { Buffer }
import ./editor { played }
import ./job { Job }
import ./keys { Keystroke }

// Whether this is a direct route that has no keys but letters and those in the toolkit.
pub spec fn is_direct(job: Job, toolkit: [Keystroke], route: [Keystroke]) -> Bool {
  last = route.last() else return true
  before = route[..route.size - 1]
  is_direct(job, toolkit, before)
    and direct_keys(job, toolkit, played(job.start, before).buffer).has(last)
}

// The keys that a direct route may press next.
pub fn direct_keys(job: Job, toolkit: [Keystroke], buffer: Buffer) -> List<Keystroke> {
  claim never panics
  claim terminates
  claim every key in result { key is not :cut_text | :paste | :undo | :redo }

  spot = survey(buffer, job.target)
  is_traveling = buffer.text == job.start.text
  selects_in_bulk = toolkit.any(
    key => key is :select(_) | :select_all and key is not :select(:left) | :select(:right)
  )

  var keys = toolkit.filter(key => match key {
    :move(_) => is_traveling
    // It does the same from anywhere, so nothing need come before it.
    :select_all => buffer == job.start
    // Selecting by the letter is no quicker than erasing by the letter, but it can trim a
    // selection.
    :select(:left) | :select(:right) => is_traveling and spot.may_select and selects_in_bulk
    // Away from the change, a selection is only of use in place of a jump that she doesn't know.
    :select(motion) => is_traveling
      and (spot.may_select or not (buffer.has_selection() or toolkit.has(:move(motion))))
    :erase(:left | :word_left | :line_start | :up | :top) => spot.may_erase_behind
    :erase(_) => spot.may_erase_ahead
    else => false
  })

  if spot.may_type and job.target.get(buffer.from()) is some(letter) { keys.push(:letter(letter)) }
  keys
}

type Spot { may_select: Bool, may_erase_behind: Bool, may_erase_ahead: Bool, may_type: Bool }

fn survey(buffer: Buffer, target: [Char]) -> Spot {
  size = buffer.text.size
  (behind, ahead) = (buffer.from(), size - buffer.to())
  head = buffer.text.common_prefix(target).size
  tail = buffer.text.common_suffix(target).size

  // The head and the tail overlap where a word is doubled, and then either copy may go.
  overlap = max(head + tail - min(size, target.size), 0)
  (first, last) = (head - overlap, size - tail + overlap)
  is_at_change = buffer.to() >= first and buffer.from() <= last
  (is_right_behind, is_right_ahead) = (behind <= head, ahead <= tail)
  has_too_much = is_right_behind and is_right_ahead and behind + ahead > target.size
  has_too_little = is_right_behind and is_right_ahead and behind + ahead < target.size
  may_erase_either = buffer.has_selection() or has_too_much

  Spot {
    may_select: size > min(head + tail, target.size) and first <= buffer.anchor <= last,
    may_erase_behind: is_at_change and (may_erase_either or not is_right_behind),
    may_erase_ahead: is_at_change and (may_erase_either or not is_right_ahead),
    may_type: is_at_change and is_right_behind and (buffer.has_selection() or has_too_little),
  }
}
