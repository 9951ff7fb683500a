import ./helpers { buffer_of, held, marked }

fn pressed(start: Str, keys: [Keystroke], keyboard: Keyboard = :windows) -> Text {
  var buffer = buffer_of(start, keyboard)
  for key in keys { buffer = buffer.after(key) }
  marked(buffer)
}

test "the arrows cross line breaks, and stop at the ends of the text" {
  expect pressed("ab|\ncd", [:move(:right)]) == "ab\n|cd"
  expect pressed("ab\n|cd", [:move(:left)]) == "ab|\ncd"
  expect pressed("|ab", [:move(:left)]) == "|ab"
  expect pressed("ab|", [:move(:right)]) == "ab|"
  expect pressed("a|b", [:move(:up)]) == "a|b"
  expect pressed("a|b", [:move(:down)]) == "a|b"
}

test "Up and Down remember their column across a short line, until another key is pressed" {
  expect pressed("abc|d\nx\nabcd", [:move(:down)]) == "abcd\nx|\nabcd"
  expect pressed("abc|d\nx\nabcd", held(:move(:down), 2)) == "abcd\nx\nabc|d"
  expect pressed("abcd\n\nabc|d", held(:move(:up), 2)) == "abc|d\n\nabcd"
  expect pressed("abc|d\nx\nabcd", [:move(:down), :move(:line_end), :move(:down)])
    == "abcd\nx\na|bcd"
}

test "a word to the right is the next word's start on Windows, and this word's end on a Mac" {
  expect pressed("o|ne  two", [:move(:word_right)]) == "one  |two"
  expect pressed("o|ne  two", [:move(:word_right)], :mac) == "one|  two"
  expect pressed("one|  two", [:move(:word_right)]) == "one  |two"
  expect pressed("one|  two", [:move(:word_right)], :mac) == "one  two|"
}

test "word jumps stop at punctuation and line breaks, but not at an apostrophe" {
  expect pressed("we don't |go", [:move(:word_left)]) == "we |don't go"
  expect pressed("a café|", [:move(:word_left)]) == "a |café"
  expect pressed("well... |go", [:move(:word_left)]) == "well|... go"
  expect pressed("|yes, no", [:move(:word_right)]) == "yes|, no"
  expect pressed("one\n|two", [:move(:word_left)]) == "one|\ntwo"
  expect pressed("one\n  |two", [:move(:word_left)]) == "one\n|  two"
  expect pressed("one|\ntwo", [:move(:word_right)], each(Keyboard.all)) == "one\n|two"
  expect pressed("one|  \ntwo", [:move(:word_right)], each(Keyboard.all)) == "one  |\ntwo"
}

test "the long jumps reach the edges of the line and of the text" {
  expect pressed("a\nb|c\nd", [:move(:line_start)]) == "a\n|bc\nd"
  expect pressed("a\nb|c\nd", [:move(:line_end)]) == "a\nbc|\nd"
  expect pressed("a\nb|c\nd", [:move(:top)]) == "|a\nbc\nd"
  expect pressed("a\nb|c\nd", [:move(:bottom)]) == "a\nbc\nd|"
}

test "a selection grows and shrinks from its anchor, and an arrow leaves it by an edge" {
  expect pressed("a |b c", [:select(:line_end), :select(:word_left)]) == "a ^b |c"
  expect pressed("a |b c", [:select(:line_end), :select(:line_start)]) == "|a ^b c"
  expect pressed("a |b c", [:select(:word_right), :move(:left)]) == "a |b c"
  expect pressed("a |b c", [:select(:word_right), :move(:right)]) == "a b |c"
  expect pressed("a |b c", [:select_all]) == "^a b c|"
}

test "erasing or typing takes the selection and no more" {
  expect pressed("one |two three", [:select(:word_right), :erase(:word_left)]) == "one |three"
  expect pressed("one |two three", [:select(:word_right), :letter('x')]) == "one x|three"
}

test "with no selection, erasing takes what the same motion would pass" {
  expect pressed("one two |three", [:erase(:word_left)]) == "one |three"
  expect pressed("one |two three", [:erase(:word_right)]) == "one |three"
  expect pressed("a\n|b", [:erase(:left)]) == "a|b"
  expect pressed("|", [:erase(each(Motion.all))]) == "|"
}

test "a full buffer takes no more letters, unless they replace some" {
  full = "a".repeat(max_letters)
  expect pressed("{full}|", [:letter('b')]) == "{full}|"
  expect pressed("{full}|", [:select(:left), :letter('b')]).ends_with("ab|")
}
