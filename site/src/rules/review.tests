import ./helpers {
  attempted, buffer_of, held, home_and_end, job_of, keys_for, printer_memo, printer_proofread,
  proofread_of, reviewed,
}
import ./keys { typing }

test "an unfinished job has no review" {
  expect Review.of(attempted(job_of("|a", "abc"), typing("b")), []) is none
}

test "a held arrow key is answered with End" {
  review = reviewed(job_of("|see you soon", "see you soon."), held(:move(:right), 12) + typing("."))
  expect review.advice?.route == [:move(:line_end), :letter('.')]
  expect review.lessons() == [Lesson { shortcut: :line_end, saving: 11 }]
}

test "nothing is suggested for a route that's as short as any, even if it's a different one" {
  review = reviewed(job_of("|see you soon", "see you soon."), [:move(:bottom), :letter('.')])
  expect review.advice is none and review.fewest_keystrokes() == 2
}

test "a shortcut that only ties with a plain key isn't overlooked" {
  job = job_of("soo|n", "soon.")
  review = reviewed(job, [:move(:left), :move(:right), :move(:right), :letter('.')])
  expect review.advice?.route == [:move(:right), :letter('.')]
  expect review.lessons().is_empty()
}

test "a shortcut that only ties with one that she used isn't overlooked" {
  fumble: List<Keystroke> = [:move(:bottom), :letter(','), :erase(:left), :letter('.')]
  review = reviewed(job_of("|see you soon", "see you soon."), fumble)
  expect review.advice?.route == [:move(:bottom), :letter('.')]
  expect review.lessons().is_empty()
}

test "a shortcut gets no credit for her typing mistakes" {
  route = held(:move(:right), 12) + typing(",,,") + held(:erase(:left), 3) + typing(".")
  expect reviewed(job_of("|see you soon", "see you soon."), route).lessons()
    == [Lesson { shortcut: :line_end, saving: 11 }]
}

test "each of two shortcuts is valued with the other's help, and the better comes first" {
  job = job_of("|a b c d e please", "a b c d e ")
  review = reviewed(job, held(:move(:right), 16) + held(:erase(:left), 6))
  expect review.advice?.route == [:move(:line_end), :erase(:word_left)]
  expect review.lessons() == [
    Lesson { shortcut: :line_end, saving: 14 },
    Lesson { shortcut: :erase_word_left, saving: 5 },
  ]
}

test "she can beat the search with the clipboard, and is then told of nothing longer" {
  job = job_of("hear hear, |", "hear hear, hear hear, ")
  review = reviewed(job, [:select_all, :copy_text, :paste, :paste])
  expect review.advice is none
}

// The brute-force search found this one. Ctrl+Shift+← crosses a line break, but so does Shift+←.
test "selecting a word isn't overlooked where selecting a letter does as well" {
  start = "The lot is |closed.\nPark behind the bakery.\nThe goose has claimed space nineteen.\nSecurity will not challenge the goose."
  route = held(:move(:down), 3) + held(:move(:right), 50) + held(:erase(:left), 20)
  review = reviewed(job_of("{start} Yes, really. Again.", start.replace("|", "")), route)
  expect review.advice?.route
    == [:move(:bottom), :select(:line_start), :select(:left), :select(:down), :letter('.')]
  expect not review.lessons().any(lesson => lesson.shortcut == :select_word_left)
}

test "a jump isn't overlooked where selections, far from the change, travel as well" {
  above = "January expenses are due this afternoon.\nEvery claim must include its receipt.\nDrawings of receipts are unacceptable.\n"
  job = job_of(
    "{above}Finance er, |hm, oh, yes, would like the trombone explained.",
    "{above}Finance would like the trombone explained.",
    :mac,
  )
  review = reviewed(job, held(:move(:right), 13) + held(:erase(:left), 17))
  expect review.fewest_keystrokes() == 7
  expect review.lessons().map(lesson => lesson.shortcut) == [:select_word_right, :select_line_start]
}

test "a jump's saving allows for traveling by a selection that she knows" {
  route = [Keystroke.select(:word_left)] + held(:move(:left), 11) + typing("a")
  job = job_of("We ppreciate your| patience.", "We appreciate your patience.", :mac)
  review = reviewed(job, route)
  expect review.lessons() == [Lesson { shortcut: :word_left, saving: 1 }]
}

// Enter, Shift+↓ and Backspace take three keystrokes, where the best direct route takes twelve.
test "a saving doesn't allow for a short route that edits twice" {
  fumble: List<Keystroke> = [:select(:down), :move(:left)]
  job = job_of("Park here.| Yes, really.\nThe goose has left.", "Park here.\nThe goose has left.")
  review = reviewed(job, fumble + held(:erase(:right), 13))
  expect review.lessons() == [Lesson { shortcut: :select_line_end, saving: 10 }]
}

// A direct route can't travel between the two slips, so it retypes all that lies between them.
test "a shortcut isn't overlooked where only an indirect route does as well" {
  review = reviewed(job_of("|xa\nx", "a\n"), held(:erase(:right), 4) + typing("a\n"))
  expect review.advice?.route == [Keystroke.select_all] + typing("a\n")
  expect attempted(review.job, [:erase(:right), :move(:down), :erase(:right)]).is_done()
  expect review.lessons().is_empty()
}

test "beside a suggestion of over six keystrokes, only a trick of up to six is looked for" {
  // The trick is Delete, ↓, Delete and the ending. The suggestion is Ctrl+A and the whole text.
  (ending, lessons) = each(("123", 0), ("1234", 1))
  job = job_of("|xa\nx", "a\n{ending}")
  review = reviewed(job, held(:erase(:right), 4) + typing("a\n{ending}"))
  trick = [Keystroke.erase(:right), :move(:down), :erase(:right)] + typing(ending)
  expect attempted(review.job, trick).is_done() and review.fewest_keystrokes() == trick.size
  expect review.lessons().size == lessons
}

test "a trick that's as short as the suggestion keeps one shortcut from being overlooked" {
  memo = "The northern lot is closed for painting.\nVisitors should park behind the bakery.\nThe goose has claimed space nineteen.\nSecurity will not challenge the goose."
  start = "-- Forwarded --\nFrom: Dave\nRe: Re: Fwd|: hi\n{memo}"
  review = reviewed(job_of(start, memo), held(:move(:right), 5) + held(:erase(:left), 43))
  expect review.keys.size == 48 and review.fewest_keystrokes() == 4
  expect review.advice is some(advice) and advice.route.has(:move(:line_start))
  expect attempted(review.job, [:letter('\n'), :move(:down), :select(:top), :erase(:left)])
    .is_done()
  expect review.lessons() == [Lesson { shortcut: :select_top, saving: 39 }]
}

test "a saving allows for a trick that spoils the text and mends it, only if it's her own" {
  job = job_of(
    "The goose has |claimed space nineteen\nPark behind the bakery.",
    "The goose has claimed space nineteen.\nPark behind the bakery.",
  )
  trick: List<Keystroke> = [
    :letter('\n'), :move(:down), :move(:left), :letter('.'), :move(:up), :erase(:right),
  ]
  expect reviewed(job, trick).lessons() == [Lesson { shortcut: :line_end, saving: 4 }]
  expect reviewed(job, held(:move(:right), 22) + typing(".")).lessons()
    == [Lesson { shortcut: :line_end, saving: 15 }]
}

// Each correction's row, what she spent on it and what the suggestion does.
fn listed(review: Review) -> List<(Size, Int, Int?)> {
  review.splits().map(split => (split.correction.row, split.hers, split.suggested))
}

test "a proofread that's done upward gets a suggestion that goes upward, and a lesson on each key" {
  review = reviewed(printer_proofread(), keys_for(:upward))
  expect review.keys.size == 42 and review.fewest_keystrokes() == 9
  expect listed(review) == [(3, 5, 2), (2, 18, 3), (0, 19, 4)]
  expect review.used == [:line_end]
  expect review.lessons().map(lesson => (lesson.shortcut, lesson.saving))
    == [(:erase_word_left, 9), (:select_line_end, 6), (:word_left, 3), (:bottom, 3)]
}

test "good habits get no lesson for a lucky landing, or for a better order" {
  review = reviewed(printer_proofread(), keys_for(:good_habits))
  expect review.keys.size == 17 and review.fewest_keystrokes() == 12
  expect listed(review) == [(0, 6, 5), (2, 9, 5), (3, 2, 2)]
  expect review.used == [:erase_word_left, :word_right, :select_line_end]
  expect review.lessons().is_empty()
}

test "a proofread that can't be beaten lists her keystrokes alone" {
  review = reviewed(printer_proofread(), keys_for(:unbeatable))
  expect review.advice is none and listed(review) == [(3, 2, none), (2, 3, none), (0, 4, none)]
}

test "a correction that she undid doesn't set her order, and its shortcut made no difference" {
  review = reviewed(printer_proofread(), keys_for(:undone))
  expect review.keys.size == 31 and review.fewest_keystrokes() == 12
  expect listed(review) == [(0, 10, 5), (2, 19, 5), (3, 2, 2)]
  expect review.wasted() == [:bottom]
  expect review.lessons().map(lesson => lesson.shortcut) == [:select_line_end]
}

test "a spoiled line, or typing it all out, is answered by the same route downward" {
  spoiled = reviewed(printer_proofread(), keys_for(:spoiled))
  retyped = reviewed(printer_proofread(), keys_for(:retyped))
  expect listed(spoiled) == [(0, 10, 5), (2, 19, 5), (3, 6, 2)]
  expect listed(retyped) == [(0, 39, 5), (2, 81, 5), (3, 41, 2)] and retyped.keys.size == 161
}

test "in a proofread, a saving of three is a lesson and a saving of two isn't" {
  // Ctrl+End takes the place of ↓ and of a → for each letter.
  (word, lessons) = each(("ab", 0), ("abc", 1))
  job = proofread_of("xa\nxb\n{word}", "a\nb\n{word}.")
  upper: List<Keystroke> = [:erase(:right), :move(:down), :erase(:right), :move(:down)]
  review = reviewed(job, upper + held(:move(:right), 9) + typing("."))
  expect review.fewest_keystrokes() == 5
  expect review.lessons().size == lessons
}

test "a proofread has no lesson if a trick of up to six keystrokes comes within two of the best" {
  // With Shift+↓, the trick is Enter, Shift+↓, Backspace, → and Delete.
  job = Job {
    ..proofread_of("a Yes, really.\nbxc", "a\nbc"),
    start: buffer_of("a| Yes, really.\nbxc"),
  }

  (fumble, lessons) = each((Keystroke.select(:right), 1), (Keystroke.select(:down), 0))
  route =
    [fumble, :move(:left)] + held(:erase(:right), 13) + [Keystroke.move(:down), :erase(:right)]
  review = reviewed(job, route)
  expect review.fewest_keystrokes() == 4 and review.lessons().size == lessons
}

test "with both ways to delete a word set aside, selecting it is the lesson" {
  job = job_of(printer_memo.replace("is working", "is basically |working"), printer_memo)
  review = reviewed(job, held(:erase(:left), 10), set_aside: [:erase_word_left, :erase_word_right])
  expect review.keys.size == 10 and review.fewest_keystrokes() == 2
  expect review.lessons() == [Lesson { shortcut: :select_word_left, saving: 8 }]
}

fn missing_last_period() -> Job {
  start = printer_memo.replace("printer is", "printer |is").replace("reception.", "reception")
  job_of(start, printer_memo)
}

test "with no Home or End, Ctrl+A is the way to the very end" {
  route = held(:move(:down), 3) + held(:move(:word_right), 3) + typing(".")
  without = reviewed(missing_last_period(), route, set_aside: home_and_end)
  expect without.keys.size == 7 and without.fewest_keystrokes() == 3
  expect without.lessons() == [Lesson { shortcut: :select_all, saving: 4 }]

  usual = reviewed(missing_last_period(), route)
  expect usual.fewest_keystrokes() == 2
  expect usual.lessons() == [Lesson { shortcut: :bottom, saving: 5 }]
}

test "a proofread's suggestion does without Home and End too" {
  route = held(:move(:down), 3)
    + held(:move(:right), 39)
    + [Keystroke.letter('.'), :move(:up), :move(:right)]
    + held(:erase(:right), 16)
    + held(:move(:up), 2)
    + held(:move(:left), 7)
    + held(:erase(:left), 10)
  without = reviewed(printer_proofread(), route, set_aside: home_and_end)
  expect without.keys.size == 80 and without.fewest_keystrokes() == 13
  expect without.advice is some(advice)
    and not shortcuts_in(advice.route).any(it => home_and_end.has(it))
  expect reviewed(printer_proofread(), route).fewest_keystrokes() == 9
}

test "one that's set aside isn't suggested even if she pressed it, but it's still her own key" {
  route = held(:move(:left), 4) + [Keystroke.move(:bottom), :letter('.')]
  review = reviewed(missing_last_period(), route, set_aside: home_and_end)
  expect review.advice?.route == [:select_all, :move(:right), :letter('.')]
  expect review.used == [:bottom]

  // Ctrl+A would have saved nothing over the Ctrl+End that she pressed.
  expect review.lessons().is_empty()
}

test "she can beat the search with a shortcut that's set aside" {
  review = reviewed(missing_last_period(), [:move(:bottom), :letter('.')], set_aside: home_and_end)
  expect review.advice is none and review.fewest_keystrokes() == 2
}
