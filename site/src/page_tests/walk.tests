// The steps of a drawn walk through the page. Each walk draws from its own choice of them, and has
// its own model of what they should do.
import random
import test_tabs { BrowserTab, css }
import ../rules/job { Job }
import ../rules/keys { Keyboard }
import ../rules/shortcut { Shortcut }
import ../steps {
  ask_for_proofread, ask_to_practice, back_to_job, bring_back_in, erase_progress_in, finish_plainly,
  set_aside_in,
}

pub type Step =
  | finish
  | start_over
  | go_on
  | open_job
  | open_table
  | practice(Shortcut)
  | proofread
  | set_aside(Shortcut)
  | bring_back(Shortcut)
  | choose(Keyboard)
  | erase

// `job` gives the job that the walk takes to be on the screen. It's slow, so only a finish asks.
pub fn take_step(tab: BrowserTab, step: Step, job: fn() -> Job) {
  match step {
    :finish => if is_editing(tab) {
      finish_plainly(job(), tab)
      expect not is_editing(tab)
    }
    :start_over => tab.press("escape")
    :go_on => go_on(tab)
    :open_job => open_job(tab)
    :open_table => open_table(tab)
    :practice(shortcut) => ask_to_practice(tab, shortcut)
    :proofread => ask_for_proofread(tab)
    :set_aside(shortcut) => set_aside_in(tab, [shortcut])
    :bring_back(shortcut) => bring_back_in(tab, shortcut)
    :choose(keyboard) => tab.click(keyboard.label)
    :erase => erase_progress_in(tab)
  }
}

pub fn go_on(tab: BrowserTab) {
  tab.click(if is_editing(tab) { "Skip" } else { "Next job" })
}

// If she's there already, a click on its tab would take the focus from the editor.
pub fn open_job(tab: BrowserTab) {
  if tab.count(css(".report")) == 1 { back_to_job(tab) }
}

pub fn open_table(tab: BrowserTab) { tab.click("Your shortcuts") }

pub fn is_editing(tab: BrowserTab) -> Bool { tab.count(css("#editor")) == 1 }

pub fn one_of<T: Copy>(choices: [T], edit rng: random.Rng) -> T { choices[rng.below(choices.size)] }

pub fn other_than(keyboard: Keyboard) -> Keyboard {
  if keyboard == :mac { :windows } else { :mac }
}
