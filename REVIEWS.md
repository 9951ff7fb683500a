# Reviews

## 2027-01-08, of 15627eb

**Tried,** on the release build in Chromium:

- 1,565 drawn jobs, 473 of them proofreads, on both keyboards, with up to 15 shortcuts set aside and drawn keys pressed. Every suggestion was shorter, finished the job when it was typed back in, kept her order, and left out what was set aside. The saved savings matched the verdict's.
- A separate editor and brute-force search, on 1,298 of those lessons. It typed only the next right letter, Enter and a period, and didn't paste. It found no fault where the suggestion has up to six keystrokes.
- Two tabs, double clicks, erasing, damaged and full storage, a full editor, accents and emoji, a job of 5,010 keystrokes, and the table from 320 to 1920 pixels wide.

### Bugs

**1. The "Practice" buttons are hidden in any window that's 1200 pixels wide or more.**

- *Input:* With no progress, open "Your shortcuts" in a window of 1280 by 800. It's the same at 1200, 1366 and 1920, and right at 1199.
- *Right:* Each row shows "Practice" beside "Set aside". README.md says that the table sets a job for any shortcut that you choose, and these are the usual widths of a laptop.
- *Seen:* In all 17 rows, only the last 16 of the button's 87 pixels show, as an empty sliver with no label. A click where its middle should be does nothing. The page tests pass, so look at `tab = open_tab("/"); tab.click("Your shortcuts"); tab.screenshot("table")`.

**2. With two tabs, a finished job can use up the wrong shortcut's turn, and then come back word for word.**

- *Input:* With no progress, do jobs 1 and 2 with plain keys in tab A, and stay on the verdict. Open tab B, which shows job 3, "One “appreciate” is plenty.", for Ctrl+Backspace. In A, press "Practice" for "Select everything". In B, finish job 3 with plain keys, go on, and skip job 4.
- *Right:* Job 3 counted, so Ctrl+Backspace's next job has another memo. README.md says "Each shortcut goes through all 16 memos before it has one again", and SPEC.md promises new jobs.
- *Seen:* Job 5 is job 3 again, with the same text and caret, after she has been shown its answer.
- *Another input:* With no progress, open two tabs. In B, set Ctrl+Backspace aside and bring it back. In A, finish job 1 with Backspace ×10 and go on. Jobs 1 and 2 are both for Ctrl+Backspace, though "none gets two jobs running unless you ask".

**3. After progress is erased in another tab, a second go counts.**

- *Input:* With no progress, finish job 1 with Backspace ×10 in tab A. Erase progress in tab B. In A, press Esc, which shows the short way, and then Ctrl+Backspace.
- *Right:* "Job 1 done again, just for practice", with nothing counted. README.md says "Only your first finish of a job counts."
- *Seen:* "Job 1 done", and the erased progress has one job done.

### For the owner to decide

- **With no Home or End, should selecting a word get jobs where it saves nothing?** README.md allows it, but SPEC.md promises jobs where a shortcut saves the most, and this is the very laptop of the ticket. With the eight set aside and none in use, that's 12 of 16 jobs for Ctrl+Shift+←, and 3 of 16 for Ctrl+Shift+→. In the one on the printer memo, the hint shows Ctrl+Shift+←. After plain keys, the short way is Ctrl+Delete ×8, and it's Ctrl+Delete that's counted as overlooked.
- **Is the limit of six keystrokes still enough, now that setting shortcuts aside makes suggestions longer?** Of 90 lessons beside a suggestion of seven or eight, 6 were on a shortcut that a roundabout route did as well without. All 6 had shortcuts set aside. For example, take Mac keys, the eight set aside, and Ctrl+A, Ctrl+Delete, Shift+↑ and Shift+↓ in use, with job 58 the first for Ctrl+Shift+→. ← ×48 and Backspace ×18 give "It can be done in 8", and Shift+↑ is overlooked with a saving of 4. Yet ↑, Option+Shift+→, Enter, ↑, Option+Shift+→, →, Shift+↓ and Space also take 8. Few people would find that.
- **Is a wait of over two seconds all right for a rare proofread?** The proofread ticket asked for two at most in ordinary use, and no proof covers time. With three browsers running at once, 5 of the 473 verdicts took longer. The 28th proofread, with the eight set aside and done with plain keys in the order of lines 4, 1 and 2, froze the page for 2.3 seconds, and for 4.1 when it was run again alone.

## 2027-01-08, second review, of 412c7a5

The code is as it was for the review above, so its bugs are still open, and aren't repeated here.

**Tried,** on the release build in Chromium:

- 1,000 jobs without a reload, and 3,000 drawn steps in one tab that mixed finishing, skipping, second goes, keyboards, the table's buttons and reloads. Just the first finishes counted, and all 183 reloads kept the job. No job took over 0.2 seconds to set.
- 128 proofreads with up to 15 shortcuts set aside, half of them after pressing every shortcut that moves or selects. No verdict took half a second.
- Held keys, the focus, touch, the replay's controls, sorting, the chart, short windows, high contrast, and coming back by the Back button after another tab had moved on.

And through tests that aren't committed, with nothing set aside:

- 4,420 drawn single changes, with any number of shortcuts in use. Each saved something, and its short way got the tick. In 3,400 more, plain keys always got a lesson on the job's own shortcut.
- The marks on 6,272 drafts and 600 proofreads, and after each keystroke of 200 of those proofreads. All were right.

### Bugs

Both are small.

**1. After a verdict, "Set aside" and then "Practice" use up a job that she never saw.**

- *Input:* With no progress, in a window under 1200 pixels wide, do job 1 with Ctrl+Backspace, job 2 with Ctrl+→ ×3 and c, job 3 with End and a period, and job 4 with Shift+End and Backspace. From that verdict, open "Your shortcuts", set "Select everything" aside, and press "Practice" for "Jump a word back". Then press "Proofread a memo".
- *Right:* The proofread is "The printer", as it is if she sets nothing aside. Job 5 was due to be that proofread, and README.md says that one which "Practice" replaces before you've seen it hasn't had its memo's turn.
- *Seen:* Job 5 never appears, and "Practice" sets job 6. The proofread is "Friday's fridge clean", and "The printer" comes only after the other 15. Choosing Mac on the table, in place of "Set aside", does the same.
- *Another input:* With no progress, finish job 1 with Backspace ×10, press the same "Set aside" and "Practice", and keep skipping. Ctrl+→ loses its turn to a job 2 that's never shown. Its first job that she sees is 24, where it's 4 if she sets nothing aside.

**2. On a phone, the chart's numbers run together into wrong ones.**

- *Input:* Finish 30 jobs with some proofreads among them, and open "Your shortcuts" at 390 pixels wide. Or save 30 `recent_scores`, of which every fifth is `{"used":40,"needed":12}` and the rest are `{"used":10,"needed":2}`.
- *Right:* Each bar's green number can be read by itself, as 12 and then 2.
- *Seen:* A number of two digits touches the next, so the row reads "2 2 2 2 122 2 2 2 122". After real jobs it showed "122", "173", "182" and "103". At 360 pixels the digits overlap.

### For the owner to decide

- **Should "Select everything" be overlooked where it only stands in for Ctrl+End?** README.md allows it, since a shortcut that's in neither route may have done as well. But Ctrl+A loses its "In use", and its next jobs teach replacing a whole text, while the jump that she lacked gets no lesson. For example, take the 19th proofread with Windows keys and nothing set aside. → ×138, Backspace ×7, ← ×83, d, → ×66 and a period give a suggestion that begins Ctrl+A, Home and ends Ctrl+A, ↑ and a period. Ctrl+A is overlooked with a saving of 3, and the same 11 keystrokes work with Ctrl+End in its place. In 48 proofreads, done with plain keys in all six orders, 14 of the 288 verdicts had a lesson on Ctrl+A, and all 14 were like this. None was done from the top down. In all, 223 of their 742 lessons were on a shortcut that some direct route did as well without, by using other shortcuts.
- **Should the page work in a high-contrast theme?** With Chromium's `forced-colors: active`, which Windows' contrast themes turn on, a selection can't be seen. In job 1, Home and Shift+End look just like End, though nine of the 17 shortcuts select. "Where to find it" lights no key, and the chart has no bars.
- **Should the page say why it can't start without WebAssembly?** Where that's switched off, as by Chromium's `--js-flags=--jitless`, the page is blank, with no message. A locked-down office browser may be set up that way.
