import ./helpers { attempted, held, job_of }
import ./keys { typing }

fn stray_word() -> Job { job_of("see you very |soon", "see you soon") }

test "quite different keys complete the same job" {
  expect attempted(stray_word(), [:erase(:word_left)]).is_done()
  expect attempted(stray_word(), held(:erase(:left), 5)).is_done()
  expect attempted(stray_word(), [:select(:word_left), :cut_text]).is_done()
  expect attempted(stray_word(), [:erase(:line_start)] + typing("see you ")).is_done()
}

test "a text that's nearly right doesn't" {
  expect not attempted(job_of("|soon", "see you soon"), typing("see you\n")).is_done()
  expect not attempted(job_of("|soon ", "see you soon"), typing("see you ")).is_done()
  expect not attempted(job_of("|soon", "see you soon"), typing("See you ")).is_done()
}

test "a key that's held too long stops counting when the job is done" {
  attempt = attempted(stray_word(), held(:erase(:left), 9))
  expect attempt.is_done() and attempt.keys.size == 5
}

test "whatever mess is made, retyping it all completes the job" (mess: List<Keystroke>) {
  expect attempted(stray_word(), mess + [:select_all] + typing("see you soon")).is_done()
}
