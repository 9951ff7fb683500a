import ./helpers { job_of }
import ./toolkit { toolkit_of }

fn fewest(start: Str, target: Str, keys: [Keystroke]) -> Int? {
  for budget in 0..=5 {
    if can_be_done(job_of(start, target), toolkit_of(keys), u8(budget)) { return budget }
  }

  none
}

test "it types letters of every kind" {
  expect fewest("|a", "a", []) == 0
  expect fewest("a|", "a, \né", []) == 4
  expect fewest("a|", "a, \nété", []) is none
}

test "it may type a letter that isn't in the target, to stop a jump" {
  // That's Enter, ←, ↓, Ctrl+Backspace and Backspace.
  expect fewest("abcdefgh|ijklmnop", "abcdefgh", [:erase(:word_left)]) == 5
  expect fewest("abcdefgh|ijklmnop", "abcdefgh", [:erase(:word_left), :move(:line_end)]) == 4
}

test "it may erase what's right, and travel between edits" {
  expect fewest("a bcdefgh|", "a b", [:erase(:word_left)]) == 2
  expect fewest("x|abcdef\nyghijkl", "abcdef\nghijkl", []) == 3
}

test "it never pastes" {
  expect fewest("abcdefgh|", "abcdefghabcdefgh", [:select_all, :copy_text, :paste]) is none
}
