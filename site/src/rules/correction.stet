// One of the three things that a proofread asks her to put right.

// `row` counts the memo's lines from 0.
pub data Correction { key row: Size, right_line: List<Char>, instruction: Text }

// Whether its right line stands whole as one of the text's lines, wherever that has got to.
pub fn Correction.is_made_in(self, text: [Char]) -> Bool {
  claim never panics
  claim terminates

  // The search asks this of every edit, so it doesn't make a list of the lines.
  var rest = text
  while rest.find('\n') is some(end) {
    if rest[..end] == @right_line { return true }
    rest = rest[end + 1..]
  }

  rest == @right_line
}

pub fn lines_of(text: [Char]) -> List<[Char]> { text.split_where(letter => letter == '\n') }
