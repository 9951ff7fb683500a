import ./helpers { held, job_of }
import ./keys { typing }
import ./shortcut { Shortcut, keystrokes_of, plain_keys }
import ./toolkit { toolkit_of }

fn best(start: Str, target: Str, known: [Shortcut]) -> List<Keystroke>? {
  shortest_route(job_of(start, target), toolkit_of(keystrokes_of(known)), 100)
}

test "with no shortcuts, the shortest route is the long way around" {
  expect best("|see you soon", "see you soon.", []) == held(:move(:right), 12) + typing(".")
  expect best("see you very |soon", "see you soon", []) == held(:erase(:left), 5)
}

test "shortcuts are used where they help" {
  expect best("|see you soon", "see you soon.", Shortcut.all) == [:move(:line_end), :letter('.')]
  expect best("see you very |soon", "see you soon", Shortcut.all) == [:erase(:word_left)]
  expect best("Yes.| Or so I am told.\nBye.", "Yes.\nBye.", Shortcut.all)
    == [:select(:line_end), :erase(:left)]
}

test "typing over a selection saves the keystroke that would erase it" {
  expect best("a long\nrambling| reply", "OK", Shortcut.all) == [:select_all] + typing("OK")
}

test "plain keys have tricks too, such as reaching the end of a line from the one below" {
  expect best("|see you soon\nbye", "see you soon.\nbye", [])
    == [:move(:down), :move(:left), :letter('.')]
}

test "either copy of a doubled word may go" {
  expect best("in |the the end", "in the end", Shortcut.all) == [:erase(:word_right)]
  expect best("in the the |end", "in the end", Shortcut.all) == [:erase(:word_left)]
}

test "a route has to beat the limit, and not just match it" {
  job = job_of("|ab", "ab.")
  expect shortest_route(job, plain_keys, 4)?.size == 3
  expect shortest_route(job, plain_keys, each(0, 3)) is none
}
