import ./helpers { buffer_of, held, marked }
import ./keys { typing }

fn pressed(start: Str, route: [Keystroke]) -> Text {
  marked(frames_of(buffer_of(start), route)[route.size])
}

test "cut and paste move a word, and copy leaves it where it was" {
  expect pressed("|a b ", [:select(:word_right), :cut_text, :move(:line_end), :paste]) == "b a |"
  expect pressed("|a b ", [:select(:word_right), :copy_text, :move(:line_end), :paste]) == "a b a |"
}

test "cutting nothing keeps the clipboard, and pasting nothing keeps the selection" {
  expect pressed("|a", [:select_all, :cut_text, :cut_text, :paste]) == "a|"
  expect pressed("|a", [:select_all, :paste]) == "^a|"
}

test "Undo skips moves, and brings back the selection that was replaced" {
  expect pressed("|ab", [:select_all, :letter('x'), :move(:left), :undo]) == "^ab|"
  expect pressed("|ab", [:undo, :redo]) == "|ab"
}

test "Redo works until something else changes" {
  expect pressed("|", typing("ab") + [:undo, :undo, :redo]) == "a|"
  expect pressed("|", typing("ab") + [:undo, :letter('c'), :redo]) == "ac|"
}

test "only the oldest steps are forgotten" {
  expect pressed("|", held(:letter('a'), 502) + held(:undo, 600)) == "aa|"
}
