import ./helpers { attempted, held, job_of }
import ./keys { typing }

fn used(start: Str, target: Str, route: [Keystroke]) -> List<Shortcut> {
  attempt = attempted(job_of(start, target), route)
  expect attempt.is_done() and attempt.keys == route
  Shortcut.all.filter(shortcut => made_a_difference(shortcut, attempt.job, route))
}

test "a press that she undid made no difference, even if she redid it in between" {
  redoing: List<Keystroke> = each([], [:redo, :undo])
  fumble = [Keystroke.erase(:word_right), :undo] + redoing
  expect used("we so| do", "we do", fumble + held(:erase(:left), 3)).is_empty()
}

test "one that she redid and kept did" {
  route: List<Keystroke> = [:erase(:word_left), :undo, :redo, :erase(:left)]
  expect used("we so| do", "we do", route) == [:erase_word_left]
}

test "an Undo that took back some other key stays in, even straight after the shortcut" {
  // There's nothing ahead for Ctrl+Delete to erase, so Undo takes back the comma.
  route: List<Keystroke> = [:letter(','), :erase(:word_right), :undo, :letter('.')]
  expect used("soon|", "soon.", route).is_empty()
}

test "a shortcut made no difference if the job would have ended sooner without it" {
  expect used("so |", "so on", [Keystroke.erase(:word_left)] + typing("so on"))
    == [:erase_word_left]
  expect used("ha|", "haha", [Keystroke.erase(:word_left)] + typing("haha")).is_empty()
}

test "each shortcut is judged by itself" {
  // Either of these would have done without the other.
  expect used("|soon", "soon.", [:move(:line_end), :move(:bottom), :letter('.')]).is_empty()

  // Ctrl+→ only mends what Ctrl+← did, but the job isn't finished without it.
  expect used("see you|", "see you.", [:move(:word_left), :move(:word_right), :letter('.')])
    == [:word_right]
}
