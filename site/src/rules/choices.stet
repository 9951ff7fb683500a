// Lists the keys that the search tries next.
import ./buffer { Buffer }
import ./direct { is_direct_step }
import ./keys { Keystroke }
import ./leg { Leg }

pub fn direct_keys(leg: Leg, toolkit: [Keystroke], buffer: Buffer) -> List<Keystroke> {
  claim never panics
  claim terminates
  claim every key in result { key is not :cut_text | :paste | :undo | :redo }
  claim every key: Keystroke { result.has(key) == is_direct_step(leg, toolkit, buffer, key) }

  spot = survey(buffer, leg.to)
  is_traveling = buffer.text == leg.from
  var keys = toolkit.filter(key => match key {
    :move(_) | :select(_) | :select_all => is_traveling
    :erase(:left | :word_left | :line_start | :up | :top) => spot.may_erase_behind
    :erase(_) => spot.may_erase_ahead
    else => false
  })

  if spot.may_type and leg.to.get(buffer.from()) is some(letter) { keys.push(:letter(letter)) }
  if leg.earlier.is_empty() and leg.later.is_empty() { return keys }
  keys.filter(key => key.is_travel() or leg.is_in_turn(buffer.after(key).text))
}

type Spot { may_erase_behind: Bool, may_erase_ahead: Bool, may_type: Bool }

fn survey(buffer: Buffer, target: [Char]) -> Spot {
  size = buffer.text.size
  (behind, ahead) = (buffer.from(), size - buffer.to())
  head = buffer.text.common_prefix(target).size
  tail = buffer.text.common_suffix(target).size

  // The head and the tail overlap where a word is doubled, and then either copy may go.
  overlap = max(head + tail - min(size, target.size), 0)
  (first, last) = (head - overlap, size - tail + overlap)
  is_at_change = buffer.to() >= first and buffer.from() <= last
  (is_right_behind, is_right_ahead) = (behind <= head, ahead <= tail)
  has_too_much = is_right_behind and is_right_ahead and behind + ahead > target.size
  has_too_little = is_right_behind and is_right_ahead and behind + ahead < target.size
  may_erase_either = buffer.has_selection() or has_too_much

  Spot {
    may_erase_behind: is_at_change and (may_erase_either or not is_right_behind),
    may_erase_ahead: is_at_change and (may_erase_either or not is_right_ahead),
    may_type: is_at_change and is_right_behind and (buffer.has_selection() or has_too_little),
  }
}
