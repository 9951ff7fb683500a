// The editor treats all letters of a kind alike. So a search needn't try each one: it can type a
// blank, which stands for whichever letter of that kind turns out to be needed.
import ./buffer { Buffer, Cursor, max_letters }
import ./keys { Keystroke }
import ./places { kind_of }

part blanks_proof

const word_blank = '\u{FFFF}'
const punctuation_blank = '\u{0}'

// One letter of each kind.
pub const blank_keys: List<Keystroke> = [
  :letter(word_blank),
  :letter(punctuation_blank),
  :letter(' '),
  :letter('\n'),
]

pub fn is_blank(letter: Char) -> Bool { letter == word_blank or letter == punctuation_blank }

pub fn stands_for(sketched: Char, letter: Char) -> Bool {
  sketched == letter or (is_blank(sketched) and kind_of(sketched) == kind_of(letter))
}

// Whether the sketch's blanks can be filled in to give this text.
pub fn fits(sketch: [Char], text: [Char]) -> Bool {
  claim never panics
  claim terminates
  claim result
    == (sketch.size == text.size and every at in 0..text.size { stands_for(sketch[at], text[at]) })

  sketch.size == text.size and fitting_head(sketch, text) == text.size
}

// How many letters fit at the start.
pub fn fitting_head(sketch: [Char], text: [Char]) -> Size {
  claim result <= min(sketch.size, text.size)
  claim every at in 0..result { stands_for(sketch[at], text[at]) }
  claim result == min(sketch.size, text.size) or not stands_for(sketch[result], text[result])

  shorter = min(sketch.size, text.size)
  for at in sketch.common_prefix(text).size..shorter {
    if not stands_for(sketch[at], text[at]) { return at }
  }

  shorter
}

// How many letters fit at the end.
pub fn fitting_tail(sketch: [Char], text: [Char]) -> Size {
  claim result <= min(sketch.size, text.size)
  claim result == min(sketch.size, text.size)
    or not stands_for(sketch[sketch.size - 1 - result], text[text.size - 1 - result])

  shorter = min(sketch.size, text.size)
  for back in sketch.common_suffix(text).size..shorter {
    if not stands_for(sketch[sketch.size - 1 - back], text[text.size - 1 - back]) { return back }
  }

  shorter
}
