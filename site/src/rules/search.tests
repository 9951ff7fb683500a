import ./helpers { held, job_of, printer_proofread, proofread_of }
import ./keys { typing }
import ./shortcut { Shortcut, keystrokes_of, plain_keys }
import ./toolkit { toolkit_of }

fn best(start: Str, target: Str, known: [Shortcut]) -> List<Keystroke>? {
  shortest_route(job_of(start, target), toolkit_of(keystrokes_of(known)), 100)
}

test "with no shortcuts, the shortest route is the long way around" {
  expect best("|see you soon", "see you soon.", []) == held(:move(:right), 12) + typing(".")
  expect best("see you very |soon", "see you soon", []) == held(:erase(:left), 5)
}

test "shortcuts are used where they help" {
  expect best("|see you soon", "see you soon.", Shortcut.all) == [:move(:line_end), :letter('.')]
  expect best("see you very |soon", "see you soon", Shortcut.all) == [:erase(:word_left)]
  expect best("Yes.| Or so I am told.\nBye.", "Yes.\nBye.", Shortcut.all)
    == [:select(:line_end), :erase(:left)]
}

test "typing over a selection saves the keystroke that would erase it" {
  expect best("a long\nrambling| reply", "OK", Shortcut.all) == [:select_all] + typing("OK")
}

test "plain keys have tricks too, such as reaching the end of a line from the one below" {
  expect best("|see you soon\nbye", "see you soon.\nbye", [])
    == [:move(:down), :move(:left), :letter('.')]
}

test "either copy of a doubled word may go" {
  expect best("in |the the end", "in the end", Shortcut.all) == [:erase(:word_right)]
  expect best("in the the |end", "in the end", Shortcut.all) == [:erase(:word_left)]
}

test "a route has to beat the limit, and not just match it" {
  job = job_of("|ab", "ab.")
  expect shortest_route(job, plain_keys, 4)?.size == 3
  expect shortest_route(job, plain_keys, each(0, 3)) is none
}

fn in_order(job: Job, positions: [Int]) -> Job {
  Job { ..job, corrections: positions.map(at => copy job.corrections[at]) }
}

test "a proofread's shortest route depends on the order of its corrections" {
  toolkit = toolkit_of(keystrokes_of(Shortcut.all))
  expect shortest_route(printer_proofread(), toolkit, 100)?.size == 12
  expect shortest_route(in_order(printer_proofread(), [2, 1, 0]), toolkit, 100)?.size == 9
}

test "a route is shortest as a whole, even if that means a longer way to one correction" {
  // Making each correction as soon as it can be made takes 17.
  job = proofread_of("a b xy\ncd, x, y, z\n xye fghij", "a b\ncd\ne fghij")
  toolkit = toolkit_of([:select(:word_left), :select(:bottom)])
  expect shortest_route(in_order(job, [2, 1, 0]), toolkit, 100)?.size == 16
}

test "two corrections that touch are still made one at a time" {
  // →, Shift+↓ and Enter would make both.
  job = proofread_of("ax\nyb", "a\nb")
  expect shortest_route(job, toolkit_of([:select(:down)]), 100)
    == [:move(:right), :erase(:right), :move(:right), :erase(:right)]
}

test "a route doesn't retype a correction to save a keystroke, if that would change its order" {
  job = proofread_of(" xya b\n, x, y, zcd\nxe fghij", "a b\ncd\ne fghij")
  expect shortest_route(in_order(job, [2, 0, 1]), toolkit_of([:select(:up)]), 100)?.size == 15
}
