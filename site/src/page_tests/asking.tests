// What "Practice" and "Proofread a memo" do to the job that they replace.
import test_tabs { css, open_tab }
import ../steps { ask_for_proofread, ask_to_practice, job_heading, job_label }

with test_tabs

test "a proofread that she leaves for Practice has had its memo's turn" {
  tab = open_tab("/")
  ask_for_proofread(tab)
  expect job_label(tab) == "Job 2" and tab.has_text(css(".subject"), "The printer")
  ask_to_practice(tab, :word_left)
  expect job_heading(tab) == "Job 3 Give “discuss” its first letter back."
  ask_for_proofread(tab)
  expect job_label(tab) == "Job 4" and tab.has_text(css(".subject"), "Friday's fridge clean")
}
