# Reviews

## 2027-01-08, of 15627eb

**Tried,** on the release build in Chromium:

- 1,565 drawn jobs, 473 of them proofreads, on both keyboards, with up to 15 shortcuts set aside and drawn keys pressed. Every suggestion was shorter, finished the job when it was typed back in, kept her order, and left out what was set aside. The saved savings matched the verdict's.
- A separate editor and brute-force search, on 1,298 of those lessons. It typed only the next right letter, Enter and a period, and didn't paste. It found no fault where the suggestion has up to six keystrokes.
- Two tabs, double clicks, erasing, damaged and full storage, a full editor, accents and emoji, a job of 5,010 keystrokes, and the table from 320 to 1920 pixels wide.

### Bugs

**1. The "Practice" buttons are hidden in any window that's 1200 pixels wide or more.**

- *Input:* With no progress, open "Your shortcuts" in a window of 1280 by 800. It's the same at 1200, 1366 and 1920, and right at 1199.
- *Right:* Each row shows "Practice" beside "Set aside". README.md says that the table sets a job for any shortcut that you choose, and these are the usual widths of a laptop.
- *Seen:* In all 17 rows, only the last 16 of the button's 87 pixels show, as an empty sliver with no label. A click where its middle should be does nothing. The page tests pass, so look at `tab = open_tab("/"); tab.click("Your shortcuts"); tab.screenshot("table")`.

**2. With two tabs, a finished job can use up the wrong shortcut's turn, and then come back word for word.**

- *Input:* With no progress, do jobs 1 and 2 with plain keys in tab A, and stay on the verdict. Open tab B, which shows job 3, "One “appreciate” is plenty.", for Ctrl+Backspace. In A, press "Practice" for "Select everything". In B, finish job 3 with plain keys, go on, and skip job 4.
- *Right:* Job 3 counted, so Ctrl+Backspace's next job has another memo. README.md says "Each shortcut goes through all 16 memos before it has one again", and SPEC.md promises new jobs.
- *Seen:* Job 5 is job 3 again, with the same text and caret, after she has been shown its answer.
- *Another input:* With no progress, open two tabs. In B, set Ctrl+Backspace aside and bring it back. In A, finish job 1 with Backspace ×10 and go on. Jobs 1 and 2 are both for Ctrl+Backspace, though "none gets two jobs running unless you ask".

**3. After progress is erased in another tab, a second go counts.**

- *Input:* With no progress, finish job 1 with Backspace ×10 in tab A. Erase progress in tab B. In A, press Esc, which shows the short way, and then Ctrl+Backspace.
- *Right:* "Job 1 done again, just for practice", with nothing counted. README.md says "Only your first finish of a job counts."
- *Seen:* "Job 1 done", and the erased progress has one job done.

### For the owner to decide

- **With no Home or End, should selecting a word get jobs where it saves nothing?** README.md allows it, but SPEC.md promises jobs where a shortcut saves the most, and this is the very laptop of the ticket. With the eight set aside and none in use, that's 12 of 16 jobs for Ctrl+Shift+←, and 3 of 16 for Ctrl+Shift+→. In the one on the printer memo, the hint shows Ctrl+Shift+←. After plain keys, the short way is Ctrl+Delete ×8, and it's Ctrl+Delete that's counted as overlooked.
- **Is the limit of six keystrokes still enough, now that setting shortcuts aside makes suggestions longer?** Of 90 lessons beside a suggestion of seven or eight, 6 were on a shortcut that a roundabout route did as well without. All 6 had shortcuts set aside. For example, take Mac keys, the eight set aside, and Ctrl+A, Ctrl+Delete, Shift+↑ and Shift+↓ in use, with job 58 the first for Ctrl+Shift+→. ← ×48 and Backspace ×18 give "It can be done in 8", and Shift+↑ is overlooked with a saving of 4. Yet ↑, Option+Shift+→, Enter, ↑, Option+Shift+→, →, Shift+↓ and Space also take 8. Few people would find that.
- **Is a wait of over two seconds all right for a rare proofread?** The proofread ticket asked for two at most in ordinary use, and no proof covers time. With three browsers running at once, 5 of the 473 verdicts took longer. The 28th proofread, with the eight set aside and done with plain keys in the order of lines 4, 1 and 2, froze the page for 2.3 seconds, and for 4.1 when it was run again alone.
