// One of the three things that a proofread asks her to put right.

// `row` counts the memo's lines from 0.
pub data Correction { key row: Size, right_line: List<Char>, instruction: Text }

// Whether its right line stands whole as one of the text's lines, wherever that has got to.
pub fn Correction.is_made_in(self, text: [Char]) -> Bool {
  lines_of(text).any(line => line == @right_line)
}

pub fn lines_of(text: [Char]) -> List<[Char]> { text.split_where(letter => letter == '\n') }
