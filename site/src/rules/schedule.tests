import ./helpers { held, home_and_end }

fn skip(edit progress: Progress) { progress.skip(progress.job_due()) }

fn next_foci(take progress: Progress, count: Size) -> List<Shortcut> {
  var foci = List<Shortcut>()
  for _ in 0..count {
    skip(edit progress)
    foci.push(progress.focus)
  }

  foci
}

test "someone who overlooks nothing meets every shortcut in turn" {
  expect next_foci(Progress {}, 17) == Shortcut.all[1..] + Shortcut.all[..1]
}

test "what keeps slipping comes back before what slipped once, and the tour goes on" {
  var progress = Progress {}
  progress.tallies[:top] = Tally { misses: 1 }
  progress.tallies[:select_up] = Tally { misses: 5 }
  expect next_foci(progress, 6) == [:select_up, :top, :word_right, :select_up, :top, :line_end]
}

test "shortcuts that keep slipping take turns, however often each has slipped" {
  var progress = Progress {}
  progress.tallies[:top] = Tally { misses: 2 }
  progress.tallies[:select_up] = Tally { misses: 9 }
  progress.tallies[:select_top] = Tally { misses: 9 }
  expect next_foci(progress, 5) == [:top, :select_up, :word_right, :select_top, :top]
}

fn using(count: Size) -> Progress {
  Progress { tallies: Map.of(Shortcut.all[..count], shortcut => (shortcut, Tally { used: 1 })) }
}

// The numbers that the page shows for the proofreads among the next jobs.
fn next_proofreads(take progress: Progress, count: Size) -> List<Int> {
  var numbers = List<Int>()
  for _ in 0..count {
    skip(edit progress)
    if progress.is_proofread { numbers.push(progress.job_number + 1) }
  }

  numbers
}

test "every fifth job is a proofread once four shortcuts are in use, unless the one before was" {
  expect next_proofreads(using(each(4, 17)), 16) == [5, 10, 15]
  expect next_proofreads(using(3), 16).is_empty()
  expect next_proofreads(Progress { ..using(4), job_number: 3, is_proofread: true }, 7) == [10]
}

test "the job before a proofread can bring the fourth shortcut into use, or take it out" {
  var gaining = Progress { ..using(2), job_number: 3 }
  var losing = Progress { ..using(4), job_number: 3 }
  gaining.tallies[:top] = Tally { used: 1 }
  finish(edit gaining, [:move(:line_end)])
  finish(edit losing, held(:move(:right), 12))
  expect gaining.is_proofread and not losing.is_proofread
}

test "a proofread is no shortcut's turn, and the one before it may come straight back" {
  var progress = Progress { ..using(4), job_number: 3, focus: :select_line_start }
  progress.tallies[:select_line_start] = Tally { overlooked: 2, misses: 2 }
  skip(edit progress)
  waiting = progress.tallies
  skip(edit progress)
  expect progress.tallies == waiting and progress.proofreads == 1
  expect progress.focus == :select_line_start and not progress.is_proofread
}

fn without(shortcuts: [Shortcut], take progress: Progress) -> Progress {
  for shortcut in shortcuts { progress.set_shortcut_aside(shortcut) }
  progress
}

test "a shortcut that's set aside hands its job on, gets no other, and goes on waiting" {
  var progress = without([:erase_word_left], Progress {})
  expect progress == Progress { focus: :word_right, set_aside: [:erase_word_left] }
  expect not next_foci(progress, 40).has(:erase_word_left)
  for _ in 0..40 { skip(edit progress) }
  progress.bring_back(:erase_word_left)
  expect next_foci(progress, 1) == [:erase_word_left]
}

test "a job that's handed on doesn't go to the shortcut that had the one before" {
  var progress = Progress { focus: :top }
  for shortcut in [Shortcut.top, :bottom] { progress.tallies[shortcut] = Tally { misses: 2 } }
  progress.tallies[:select_up] = Tally { misses: 1 }
  skip(edit progress)
  expect progress.focus == :bottom and without([:bottom], progress).focus == :select_up

  // After a proofread, it may.
  progress.ask_for(:proofread)
  skip(edit progress)
  expect progress.focus == :bottom and without([:bottom], progress).focus == :top
}

test "those that she has no keys for stop taking two jobs in three" {
  slipping = Progress { tallies: Map.of(home_and_end, shortcut => (shortcut, Tally { misses: 2 })) }
  expect next_foci(slipping, 9).count(it => home_and_end.has(it)) >= 6
  expect next_foci(without(home_and_end, slipping), 9) == [
    :word_right, :word_left, :select_all, :erase_word_right, :select_down, :select_up,
    :select_word_left, :select_word_right, :erase_word_left,
  ]
}

test "the last two can't be set aside, and they take turns" {
  last_two: List<Shortcut> = [:line_end, :line_start]
  progress = without(Shortcut.all.filter(it => not last_two.has(it)), Progress {})
  expect progress.kept() == last_two and without(last_two, progress) == progress
  expect next_foci(progress, 4) == [:line_start, :line_end, :line_start, :line_end]
}

test "a shortcut that's set aside isn't in use, so it doesn't bring on a proofread" {
  progress = without([:line_end], using(4))
  expect progress.known().size == 3 and progress.standing(:line_end) == :set_aside
  expect next_proofreads(progress, 16).is_empty()
}

test "a proofread that's been set stays one, and a shortcut that's set aside can't be asked for" {
  var progress = without([:erase_word_left], Progress { ..using(4), is_proofread: true })
  progress.ask_for(:single_change(:erase_word_left))
  expect progress.is_proofread and progress.focus == :word_right
}

type Choice = set_aside(Shortcut) | set_focus_aside | bring_back(Shortcut) | ask(Kind) | skip

test "whatever she sets aside, no job is for it, and only asking gives two running" (
  choices: List<Choice>,
  at_first: List<Shortcut>,
) {
  var progress = without(at_first, using(6)), previous: Shortcut? = none, is_asked_for = false
  for choice in choices {
    before = progress
    match choice {
      :set_aside(shortcut) => progress.set_shortcut_aside(shortcut)
      :set_focus_aside => progress.set_shortcut_aside(before.focus)
      :bring_back(shortcut) => progress.bring_back(shortcut)
      :ask(kind) => progress.ask_for(kind)
      :skip => {
        previous = if before.is_proofread { none } else { some(before.focus) }
        skip(edit progress)
      }
    }

    if choice == :skip or progress.focus != before.focus { is_asked_for = choice is :ask(_) }
    expect progress.kept().size >= 2 and progress.kept().has(progress.focus)
    expect is_asked_for or progress.focus != previous
    expect choice == :skip or progress.tallies == before.tallies
  }
}
