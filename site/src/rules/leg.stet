// A direct route has a leg for each of a proofread's corrections, in the order that they're listed.
// A single change has just one.
import ./correction { Correction, lines_of }

// It turns the text `from` into `to`. `earlier` and `later` are the other legs' corrections.
pub data Leg {
  from: List<Char>,
  to: List<Char>,
  earlier: List<Correction>,
  own: Correction?,
  later: List<Correction>,
}

// Whether a text has the earlier corrections, and none of the later ones. A leg may retype some of
// the last correction on its way to a lower line, since the upper line goes first even in a tie.
pub fn Leg.is_in_turn(self, text: [Char]) -> Bool {
  if @later.any(it => it.is_made_in(text)) { return false }
  unmade = @earlier.find_where(it => not it.is_made_in(text)) else return true
  unmade + 1 == @earlier.size
    and @own is some(own)
    and @earlier[unmade].row < own.row
    and not own.is_made_in(text)
}

// This is false where two corrections can't be told apart, or one has been made from the start.
pub fn Leg.is_sound(self) -> Bool {
  @earlier.all(it => it.is_made_in(@from))
    and not @later.any(it => it.is_made_in(@from))
    and (@later.is_empty() or @from != @to)
}

// Whether each leg begins where the one before ends, and only the last has no later corrections.
pub spec fn are_linked(legs: [Leg]) -> Bool {
  (every at in 1..legs.size { legs[at].from == legs[at - 1].to }) and every at, leg in legs {
    leg.is_sound() and leg.later.is_empty() == (at + 1 == legs.size)
  }
}

pub fn legs_between(start: [Char], target: [Char], corrections: [Correction]) -> List<Leg> {
  claim never panics
  claim terminates
  claim result.size == max(corrections.size, 1)
  claim result[0].from == start and result[result.size - 1].to == target
  claim every at in 1..result.size { result[at].from == result[at - 1].to }
  claim every at, leg in result {
    leg.earlier == corrections[..at]
      and leg.own == corrections.get(at)
      and leg.later == corrections[min(at + 1, corrections.size)..]
  }

  count = max(corrections.size, 1)
  var legs = List<Leg>(), from = start.list()
  for at in 0..count {
    invariant legs.size == at and from == (legs.last()?.to else start.list())
    invariant if at > 0 { legs[0].from == start }
    invariant if at == count { from == target }

    to = if at + 1 == count { target.list() } else { corrected(from, corrections[at]) }
    later = corrections[min(at + 1, corrections.size)..]
    legs.push(Leg { from, to, earlier: corrections[..at], own: corrections.get(at), later })
    from = to
  }

  legs
}

fn corrected(text: [Char], correction: Correction) -> List<Char> {
  var mended = List<Char>()
  for row, line in lines_of(text) {
    if row > 0 { mended.push('\n') }
    mended.extend(if row == correction.row { correction.right_line[..] } else { line })
  }

  mended
}

// The number of the leg that goes on from this text, which the leg `number` has reached.
pub fn next_leg(legs: [Leg], number: Size, text: [Char]) -> Size {
  if number + 1 < legs.size and text == legs[number].to { number + 1 } else { number }
}
