import ./helpers { Way, attempted, keys_for, printer_proofread, proofread_of }
import ./keys { typing }

// Each correction's row, in her order, and what she spent on it.
fn listed(job: Job, route: [Keystroke]) -> List<(Size, Int)> {
  attempt = attempted(job, route)
  expect attempt.is_done() and attempt.keys == route
  ordered = in_order_of(job, route)
  spent = spent_on_each(ordered, route)
  List.filled_by(spent.size, at => (ordered.corrections[at].row, spent[at]))
}

test "the corrections are listed in the order that she made them" {
  expect listed(printer_proofread(), keys_for(:upward)) == [(3, 5), (2, 18), (0, 19)]
  expect listed(printer_proofread(), keys_for(:good_habits)) == [(0, 6), (2, 9), (3, 2)]
  expect listed(printer_proofread(), keys_for(:retyped)) == [(0, 39), (2, 81), (3, 41)]
}

test "one that she undid goes by when it was made for good" {
  (job, route) = (printer_proofread(), keys_for(:undone))
  expect [1, 2, 3].map(count => attempted(job, route[..count]).corrections_made()) == [0, 1, 0]
  expect listed(job, route) == [(0, 10), (2, 19), (3, 2)]
}

test "the job goes on until the whole text is right, and the last correction gets those keys" {
  (job, route) = (printer_proofread(), keys_for(:spoiled))
  early = attempted(job, route[..31])
  expect early.corrections_made() == 3 and not early.is_done()
  expect listed(job, route) == [(0, 10), (2, 19), (3, 6)]
}

test "in a tie, the upper line goes first" {
  job = proofread_of("ax\nyb\nc", "a\nb\nc.")
  both: List<Keystroke> = [:move(:right), :select(:down), :letter('\n')]
  backward = Job { ..job, corrections: job.corrections.reversed() }
  expect listed(each(job, backward), both + [Keystroke.move(:bottom), :letter('.')])
    == [(0, 3), (1, 0), (2, 2)]
}

test "a right line counts wherever it stands, but only if it's whole" {
  job = proofread_of("a\nb\nc", "a.\nb.\nc.")
  expect attempted(job, typing("c.\n")).corrections_made() == 1
  expect attempted(job, typing(each("c.", " c.\n", "c. \n"))).corrections_made() == 0
}
