import random
import ../rules/advice { Advice, advise }
import ../rules/brute_force { brute_force_finds_route }
import ../rules/helpers { held, home_and_end, job_of, marked, plain_route, reviewed }
import ../rules/search { shortest_route }
import ../rules/shortcut { keystrokes_of }
import ../rules/toolkit { all_but }

test "of the words that could be doubled or added, the longest is the one to delete" {
  drill = drill_for(Goal(:erase_word_left, [], []), :windows, 8)
  expect marked(drill.job.start).starts_with("The thermostat |thermostat is staying")
  expect drill.saving == 10
}

test "the saving is measured against the shortcuts that she already knows" {
  // The aside is " (Or so I am told.)", which takes 19 presses of Delete or 8 of Ctrl+Delete.
  expect drill_for(Goal(:select_line_end, [], []), :windows, 0).saving == 17
  expect drill_for(Goal(:select_line_end, [:erase_word_right], []), :windows, 0).saving == 6
  expect drill_for(Goal(:select_line_end, [:select_line_end], []), :windows, 0).saving == 17
}

test "every shortcut gets a job where it saves something, however many others she knows" {
  set_time_limit(120s)
  (shortcut, keyboard) = (each(Shortcut.all), each(Keyboard.all))
  for number in 0..=Shortcut.all.size {
    expect drill_for(Goal(shortcut, Shortcut.all[..number], []), keyboard, number).saving > 0
  }
}

test "doing a drill with plain keys overlooks its shortcut" {
  (shortcut, keyboard) = (each(Shortcut.all), each(Keyboard.all))
  job = drill_for(Goal(shortcut, [], []), keyboard, Int(shortcut)).job
  review = reviewed(job, plain_route(job))
  expect review.lessons().any(lesson => lesson.shortcut == shortcut)
}

test "a shortcut isn't overlooked where an untaught key of her own does better" {
  job = drill_for(Goal(:select_line_start, [], []), :mac, 0).job
  route: List<Keystroke> = [
    :move(:left), :move(:right), :move(:left), :move(:right), :erase(:line_start),
  ]
  expect reviewed(job, route).advice == Advice { route: [:erase(:line_start)], lessons: [] }
}

fn for_select_all() -> Goal { Goal(:select_all, [], []) }

test "a job that needs seven keystrokes is set if it saves more than one of six, but not in a tie" {
  (six, seven) = (job_of("a long| reply", "Sure!"), job_of("a much longer| reply", "Maybe!"))
  expect best_of(each([six, seven], [seven, six]), for_select_all())?.job == seven

  tying = job_of("a long| reply", "Maybe!")
  expect saving_in(tying, for_select_all()) == saving_in(six, for_select_all())
  expect best_of(each([six, tying], [tying, six]), for_select_all())?.job == six
}

test "of two short jobs that save as much, the first is set, even if it's the longer" {
  (six, three) = (job_of("a long| reply", "Sure!"), job_of("a long| reply", "OK"))
  expect saving_in(three, for_select_all()) == saving_in(six, for_select_all())
  expect best_of([six, three], for_select_all())?.job == six
}

test "a candidate that starts far from the change is set when it saves the most" {
  known: List<Shortcut> = [:erase_word_left, :word_right, :line_end, :select_line_end]
  drill = drill_for(Goal(:select_line_start, known, []), :windows, 3)
  expect marked(drill.job.start)
    .starts_with("Tomorrow's fire drill is a surprise|.\nSigh. Here we go. It will begin")
  expect suggest(drill.job, keystrokes_of(known), [], max_letters)?.size == 7 and drill.saving == 6
}

fn expect_no_way_around(job: Job, found: Advice) {
  for lesson in found.lessons {
    without = all_but(lesson.shortcut, [], found.route)
    expect not brute_force_finds_route(job, without, found.route.size)
    expect brute_force_finds_route(job, without + [lesson.shortcut.keystroke], found.route.size)
  }
}

test "in real jobs, not even an indirect route is as short without an overlooked shortcut" {
  set_time_limit(120s)
  (shortcut, keyboard) = (each(Shortcut.all), each(Keyboard.all))
  job = drill_for(Goal(shortcut, [], []), keyboard, Int(shortcut) + each(0, 7, 9)).job
  expect_no_way_around(job, advise(job, [], [], max_letters) else panic("every job has a route"))
}

test "no route is as short without an overlooked shortcut, even when the caret starts anywhere" {
  set_time_limit(120s)
  (shortcut, keyboard) = (each(Shortcut.all), each(Keyboard.all))

  // With this many in use and an odd variant, the first four candidates start anywhere.
  for job in candidates(Goal(shortcut, Shortcut.all, []), keyboard, 11).first_items(4) {
    // Brute force takes too long beyond six keystrokes.
    if advise(job, [], [], 7) is some(found) { expect_no_way_around(job, found) }
  }
}

// This clears the whole text a letter at a time and types it afresh, whatever she pressed before.
fn retyping(job: Job) -> List<Keystroke> {
  clearing = held(:erase(:left), max_letters) + held(:erase(:right), max_letters)
  clearing + job.target.map(letter => Keystroke.letter(letter))
}

fn drawn<T: Copy>(choices: [T], count: Size, edit rng: random.Rng) -> List<T> {
  var shuffled = choices.list()
  rng.shuffle(edit shuffled)
  shuffled.first_items(count).list()
}

test "brute force agrees with the review of any real job, whichever keys she tried" (seed: u32) {
  set_time_limit(120s)
  var rng = random.new(seed)
  (shortcut, keyboard) = (drawn(Shortcut.all, 1, edit rng)[0], drawn(Keyboard.all, 1, edit rng)[0])
  known = drawn(Shortcut.all, rng.below(Shortcut.all.size + 1), edit rng)
  drill = drill_for(Goal(shortcut, known, []), keyboard, rng.below(10_000))
  expect drill.saving > 0 and drill.job.start.keyboard == keyboard

  editing_keys = keystrokes_of(Shortcut.all) + [Keystroke.erase(:line_start), :erase(:line_end)]
  review = reviewed(drill.job, drawn(editing_keys, rng.below(5), edit rng) + retyping(drill.job))
  found = review.advice else return
  for lesson in found.lessons {
    without = Set.of(plain_keys + review.keys + found.route)
      .into_list()
      .filter(key => key != lesson.shortcut.keystroke and key is not :letter(_))

    // The proofs leave out pasting. Like the page, this tries routes of up to six keystrokes.
    expect not brute_force_finds_route(
      drill.job,
      without + [Keystroke.cut_text, :copy_text, :paste],
      min(found.route.size, 6),
    )
    best_without = shortest_route(drill.job, without, review.keys.size)?.size else review.keys.size
    expect lesson.saving == best_without - found.route.size
  }
}

test "a job is measured without a shortcut that's set aside, and doesn't need it" {
  known: List<Shortcut> = [:top, :bottom, :select_up, :select_down]
  expect drill_for(Goal(:select_line_start, known, []), :windows, 5).partners == [:word_left]
  without = drill_for(Goal(:select_line_start, known, [:word_left]), :windows, 5)
  expect without.partners.is_empty() and without.saving == 16
}

test "with no Home or End, every shortcut gets a job where it saves something" {
  set_time_limit(120s)
  kept = Shortcut.all.filter(it => not home_and_end.has(it))
  (shortcut, keyboard) = (each(kept), each(Keyboard.all))
  for number in 0..=kept.size {
    drill = drill_for(Goal(shortcut, kept[..number], home_and_end), keyboard, number)
    expect drill.saving > 0
  }
}

test "with no Home or End, selecting a word gives back what selecting a line took too much of" {
  back = drill_for(Goal(:select_word_left, [], home_and_end), :windows, 0)
  expect marked(back.job.start).contains("\nPlease |(hang on, that is my phone)\navoid feeding")
  expect back.partners == [:select_down] and back.keystrokes == 3 and back.saving == 5

  forward = drill_for(Goal(:select_word_right, Shortcut.all[..2], home_and_end), :windows, 0)
  expect marked(forward.job.start).contains("\nPlease (hang on, that is my phone)\n|avoid feeding")
  expect forward.partners == [:select_up] and forward.keystrokes == 3 and forward.saving == 5
}

test "whatever is set aside, a job and its verdict do without it, even if she pressed it" {
  set_time_limit(120s)
  var rng = random.new(each(0..40))
  shuffled = drawn(Shortcut.all, Shortcut.all.size, edit rng)
  count = 2 + rng.below(Shortcut.all.size - 2)
  (kept, set_aside) = (shuffled[..count], shuffled[count..])
  known = drawn(kept, rng.below(count + 1), edit rng)
  drill = drill_for(Goal(kept[0], known, set_aside), Keyboard.all[rng.below(2)], rng.below(10_000))
  expect drill.partners.all(it => kept.has(it))
  expect shortest_route(drill.job, plain_keys + keystrokes_of(kept), max_letters)?.size
    == drill.keystrokes

  tried = keystrokes_of(drawn(Shortcut.all, rng.below(5), edit rng))
  review = reviewed(drill.job, tried + retyping(drill.job), set_aside: set_aside)
  found = review.advice else return
  expect found.route.size == drill.keystrokes and shortcuts_in(found.route).all(it => kept.has(it))
  expect found.lessons.all(lesson => kept.has(lesson.shortcut))
}

// Knowing fewer shortcuts leaves her fewer ways around this one, and roaming only adds candidates.
test "with nothing set aside or no Home or End, every job has a candidate that needs its shortcut" {
  set_time_limit(120s)
  set_aside = each(List<Shortcut>(), home_and_end)
  kept = Shortcut.all.filter(it => not set_aside.has(it))
  (shortcut, keyboard) = (each(kept), each(Keyboard.all))
  var tried = Set<List<Job>>()

  // That pairs each of the 16 memos with each item of a list, the longest of which has 7.
  for variant in 0..16 * 7 {
    jobs = candidates(Goal(shortcut, [], set_aside), keyboard, variant)
    if tried.has(jobs) { continue }
    expect jobs.any(job => (saving_in(job, Goal(shortcut, kept, set_aside)) else 0) > 0)
    tried.add(jobs)
  }
}

test "with no Home or End, any job saves something, whatever is in use" (seed: u32) {
  set_time_limit(120s)
  var rng = random.new(seed)
  kept = Shortcut.all.filter(it => not home_and_end.has(it))
  (shortcut, keyboard) = (drawn(kept, 1, edit rng)[0], drawn(Keyboard.all, 1, edit rng)[0])
  known = drawn(kept, rng.below(kept.size + 1), edit rng)
  expect drill_for(Goal(shortcut, known, home_and_end), keyboard, rng.below(10_000)).saving > 0
}
