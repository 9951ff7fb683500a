// A direct route has a leg for each of a proofread's corrections, in the order that they're listed.
// A single change has just one.
import ./correction { Correction, lines_of }
import ./job { Job }

// It turns the text `from` into `to`. `earlier` and `later` are the other legs' corrections.
pub data Leg {
  from: List<Char>,
  to: List<Char>,
  earlier: List<Correction>,
  later: List<Correction>,
} where is_between(earlier, later, from)

// Whether a text leaves the other legs' corrections as this leg found them.
pub fn Leg.is_in_turn(self, text: [Char]) -> Bool { is_between(@earlier, @later, text) }

fn is_between(earlier: [Correction], later: [Correction], text: [Char]) -> Bool {
  earlier.all(it => it.is_made_in(text)) and not later.any(it => it.is_made_in(text))
}

pub fn legs_of(job: Job) -> List<Leg> {
  claim result.size == max(job.corrections.size, 1)
  claim result[0].from == job.start.text and result[result.size - 1].to == job.target
  claim every at in 1..result.size { result[at].from == result[at - 1].to }
  claim every at, leg in result {
    leg.earlier == job.corrections[..at]
      and leg.later == job.corrections[min(at + 1, job.corrections.size)..]
  }

  count = max(job.corrections.size, 1)
  var legs = List<Leg>(), from = job.start.text
  for at in 0..count {
    to = if at + 1 == count { job.target } else { corrected(from, job.corrections[at]) }
    later = job.corrections[min(at + 1, job.corrections.size)..]
    legs.push(Leg { from, to, earlier: job.corrections[..at], later })
    from = to
  }

  legs
}

fn corrected(text: [Char], correction: Correction) -> List<Char> {
  lines = lines_of(text)
  start = lines[..correction.row].sum(line => line.size + 1)
  text[..start] + correction.right_line + text[start + lines[correction.row].size..]
}

// The number of the leg that goes on from this text, which the leg `number` has reached.
pub fn next_leg(legs: [Leg], number: Size, text: [Char]) -> Size {
  if number + 1 < legs.size and text == legs[number].to { number + 1 } else { number }
}
