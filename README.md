# Shortcuts for Real Edits

This web page teaches keyboard shortcuts to someone who holds down an arrow key to get anywhere. It gives you a few lines of an office memo and a small change to make, records your keys, and races them against the shortest route that it can find. Shortcuts that you overlook come back in new jobs.

It's written in Stet, and has no server. Stet's pages are experimental, and this one has only been tried in Chromium on Linux.

## Your first job

You need Stet, and Node 22.15 or later. Run this in the project's folder, and open http://127.0.0.1:8080.

    stet run

Job 1 says "Take out “basically”." Red text has to go, and a green flag would show anything that's missing. The memo begins with this line, where the bar stands for the caret:

    The upstairs printer is basically |working again.

Press Backspace ten times. The job ends as soon as the text is right, and the verdict says:

    Job 1 done
    10 keystrokes. It can be done in 1.

Both routes replay, and a *lesson* shows the shortcut that you overlooked, which is Ctrl+Backspace, or Option+⌫ on a Mac. Press Esc to try again with the short way beside you, or Enter for the next job.

"Your shortcuts" has a table of how you're doing with all 17, and a chart of your recent jobs.

## What's proved, and what's only tested

A rule that's **in bold** below is proved, for every job and every sequence of keystrokes. The others are only tested. The page's three promises are proved:

- **Any keys that produce exactly the target text complete the job, and no others do.**
- **A suggested route produces that same text, in fewer keystrokes than you used.**
- **A shortcut is never counted as overlooked where it would have saved nothing,** within the [limit](#limits) on roundabout routes.

The proofs take the editor as it is, so what each key does is only tested, and never against a real word processor. So is telling whether a proofread's correction has been made, and all that the page draws and saves. The proofs know a job only by its number, and take it to be the job that's saved. None says how long a search takes, or covers a call that panics.

Most tests are examples. These go further:

- A brute-force search looks for short routes, even ones that paste, that do as well without an overlooked shortcut. It tries drawn single changes, with drawn keys pressed.
- Models check which press an Undo took back, what a proofread's verdict lists, which finishes count in two tabs, and which jobs use up a turn or a memo in one. Their keys and steps are drawn at random.
- Scripts in Chromium check that every control shows whole, that the chart's numbers keep apart, and that marks show in a contrast theme, which it only emulates.

The page also checks three things as it runs. A job's text has neither U+0000 nor U+FFFF, which a search types in place of real letters. A proofread's target has all of its corrections, and making them in turn makes none too soon and undoes none. Saved progress keeps two shortcuts and has its job for one that it keeps, or else it's treated as damaged.

## The rules

### Keys

- You choose Windows or Mac keys, and can tap the keyboard on the screen. The mouse doesn't move the caret.
- A chord such as Ctrl+Shift+End is one keystroke. So is each repeat of a held key, and an editing key that has no effect.
- The arrows, Backspace, Delete, Shift+← and Shift+→ are *plain keys*, and not shortcuts. A Mac's ⌘+⌫ and ⌘+fn ⌫ aren't among the 17 either.
- Cut, copy, paste, Undo and Redo work, and are counted. The editor has its own clipboard, and holds up to 1,000 characters.
- ↑ on the first line and ↓ on the last do nothing. Apart from ← and →, a move leaves a selection from its caret. Shift+Delete deletes without cutting.
- Insert, Page Up, Page Down, Ctrl+↑, Ctrl+↓ and a Mac's Ctrl keys aren't editing keys.

### The suggestion

The page suggests only a *direct route*. That travels to the change, by any moves and selections, and makes all of it there, without the clipboard or Undo. [direct.stet](site/src/rules/direct.stet) defines it exactly.

- **No direct route is shorter than the suggestion, or than yours when nothing is suggested,** among the keys that can be suggested. Those include a Mac's ⌘+⌫ or ⌘+fn ⌫ only if you pressed it in that job.
- In a tie, the suggestion prefers plain keys and your own.

### Overlooked shortcuts

To *do without* a shortcut is to finish with letters, plain keys, any keys that you pressed, and the suggestion's other keys.

- **A shortcut is overlooked, and gets a lesson, just if the suggestion has it, you didn't press it, and doing without it costs a keystroke or more, or three or more in a whole proofread.** The [limit](#limits) on roundabout routes applies. The most valuable lesson comes first.
- **Its *saving* is exactly how much longer the best way of doing without it is, among direct routes and your own.** So a roundabout trick, such as spoiling the text and mending it, lowers a saving only if you used it. But one that's as short as the suggestion, or within two of it in a proofread, means that there's no lesson.
- Each is valued with the help of the others in the suggestion. So one that only helps along with another is still overlooked, and the savings needn't add up to the difference between the routes.

### Used shortcuts

**A shortcut counts as used just if you pressed it and it made a difference.** It made none if your same keys would also have finished the job, perhaps early, with every press of it left out. Any Undo that took one of those presses back is left out too, and every Redo stays in.

- One that made no difference gets no tick, and the verdict lists it apart. For the suggestion and for other lessons, it's still one of your own keys.
- It needn't have saved anything. A jump the wrong way is used, if the arrows that brought you back would overshoot without it.
- Each shortcut is judged by itself. If either of two would have done, as with End and then Ctrl+End on the last line, neither is used. Two that cancel out can both be.

### What counts

- Only your first finish of a job counts, and starting over before then is free. Changing keyboards starts the job over, or goes on to the next if you've finished it, even during a second go.
- **Only the current job can be finished or skipped, and either moves on to the next. Skipping counts nothing.**
- **A finish adds one miss, and the lesson's saving, to each shortcut that was overlooked. Each one that was used gains a use and loses its misses. No other's counts change.** Nothing else changes them, apart from erasing.
- A shortcut with two misses or more *keeps slipping*. One that you've used, and not overlooked since, is *in use*.
- Progress is kept in your browser. Erasing it brings back all that's set aside, and keeps your choice of keyboard.

### Single changes

Most jobs are a *single change*, which is one shortcut's *turn*. Its memo has one *slip* to put right, such as a doubled word or a mumble.

- **Two jobs in three go to the shortcuts that keep slipping, or else to those that were overlooked once. The rest go round all that you keep. Whichever has waited longest goes first, and none gets two jobs running,** unless you ask.
- Each shortcut goes through all 16 memos before it has one again. "Select everything" has 5 replies of its own instead.
- The page makes several *candidates* for the job, and measures what the shortcut saves in each. **You get the one with the greatest measured saving, whatever its length. In a tie, one of up to six keystrokes goes first.** That none is measured too low is only tested.
- With nothing set aside, or just the eight that have Home or End in them, every job saves something with its shortcut. That's tested for every memo and slip with all the others in use, and for drawn jobs with fewer.
- With Shift+Home and Shift+End both set aside, the two that select a word get an interruption to cut in place of a mumble. It takes in a line break, so selecting a word back goes with Shift+↓, and a word forward with Shift+↑. If that one is set aside too, the job is a mumble.

### Hints

- A job gives its shortcut away only if you've overlooked it or asked for it. A hint that you asked for doesn't outlast a reload, though its job does.
- **A hint's saving keeps the rules for a lesson's, with the shortcuts in use in place of the keys that you pressed. The hint names any other shortcut that the saving needs, unless it's in use.** Its search stops at 1,000 keystrokes.

### Proofreads

A *proofread* is a memo with three slips, of different kinds and on different lines, and no hint. The caret begins at the top, and you may go in any order. It counts as one job.

- **Jobs 5, 10, 15 and so on are proofreads just if four or more shortcuts are in use when the job before ends, unless that was a proofread too. A proofread is no shortcut's turn, so any that you keep may have the job after it.**
- Proofreads go through all 16 memos before one comes back, and it then has none of the kinds of slip that it had the time before. An early mumble and a late one are one kind. A skipped proofread has had its memo's turn, but a reload or a change of keyboards keeps the memo and its slips.
- A correction is *made* while its right line stands whole as one of the text's lines. *Your order* is the order in which they were made for good, and in a tie the upper line goes first.
- **The suggestion keeps your order,** and is shortest as a whole. Here a direct route goes from each correction to the next, and never makes two with one edit, though you may. It leaves a corrected line whole, except that it may retype some of the last one on its way to a line below.
- The verdict lists the corrections in your order, with your keystrokes and the suggestion's. Each has those from just after the one before was made for good until it was, and the last also has any that follow. So the lower of two that you make at once has 0, unless it's the last and more keys follow. **The counts add up to each route's total, and none is negative.**

### Asking for a job

In the table, "Practice" sets a single change for that row's shortcut, and "Proofread a memo" sets a proofread, whatever job was due.

- Either one first skips the current job, if that has been on the screen. **Putting the new job in another's place changes no number, count or wait, and uses up no memo.**
- A job that you've seen is still seen when the table starts it over, even if a change of keyboards gives it another slip. One that's handed on to another shortcut is new, and so is job 1 after you erase your progress.

### Setting a shortcut aside

If your keyboard lacks a key, or you don't want a shortcut, press "Set aside" in its row, and "Bring back" when you do. The choice is saved with your progress, for both keyboards. Either button acts on the job as changing keyboards does, but you stay on the table.

- **You can set aside any shortcut but your last two, and can always bring one back. Neither changes a count, a wait or the job's number.**
- **It's never suggested or overlooked, even if you pressed it.** It still works, and can count as used. If you pressed it, it's one of your own keys when another's saving is worked out.
- **It gets no job, no other job is measured with it, and no hint names it. It goes on waiting while the rest take their turns.**
- **A single change that was set for it, or was due next, is handed on to the next shortcut in turn.** That passes over the one that had the job before, and bringing the shortcut back doesn't undo it.
- It isn't in use, though a proofread that's already due stays one. The table's heading leaves it out of both numbers, and it comes last when the table is sorted by standing.

### Two tabs

- A job that another tab has moved past doesn't count, and its first finish is headed "done, just for practice".
- If two tabs have different kinds of job under one number, the one that ends first decides whether it was a proofread.
- Changing keyboards or setting a shortcut aside leaves another tab's job, keystrokes and verdict alone. But a hint or a short way there is hidden while a shortcut that it names is set aside, and a new verdict goes by what's set aside when the job ends.

### The window

The page fits a window from 320 to 1920 pixels wide, and the chart's bars go on to more rows when their numbers need the room. In a high-contrast theme, a selection and the lit keys have the theme's highlight color. A bar is then solid for the keystrokes that were needed, and hollow for the rest.

## Limits

- Roundabout routes are checked only up to six keystrokes, since longer ones would keep you waiting, and only if they don't paste. Beyond that, a lesson or a hint is checked against direct routes and your own. So a longer trick, a paste, or another order in a proofread may do as well without its shortcut.
- An overlooked shortcut may only stand in for one that's in neither route, as Ctrl+A can for Ctrl+End.
- Some choices of what to set aside leave a shortcut with a job where it saves nothing. It still gets its turn, and its hint gives no saving and names no other.
- If another tab has changed or erased the job that you're on, the wrong shortcut may lose its turn, a job may come back, or a second go may count. For example, finish job 1 with Backspace ×10, and erase your progress in a second tab. Back in the first, press Esc and then Ctrl+Backspace. That counts as "Job 1 done", though you were shown the answer.
- With shortcuts set aside, a rare proofread's verdict takes a few seconds, and the page is frozen meanwhile.
- The page is blank without WebAssembly, and doesn't say why.

## The code

    stet run --watch       # serves the page, and rebuilds it as you edit
    stet prove             # proves its claims
    stet test --scripts    # runs its tests, which need Chromium
    stet release           # writes the site to site/dist

The code is in site/src, with each file's tests beside it. The scripts that drive Chromium are in test/.

| Where | What it does |
|-|-|
| app.stet, views/ | These draw the page. |
| trainer.stet | This holds the page's state, and everything that changes it. |
| display/ | These are the plain functions behind the drawing: chords, marks, trails, runs of keys and the keyboard's layout. |
| jobs/ | round.stet is the job on the screen. slips.stet spoils the memos in memos.stet. candidates.stet makes single changes for the shortcut that goal.stet describes, drills.stet picks the best, and proofreads.stet sets proofreads. |
| rules/: editing | keys.stet and shortcut.stet name the keys. places.stet, buffer.stet and editor.stet say what they do. job.stet and correction.stet say when a job is done. |
| rules/: searching | search.stet searches direct routes, with direct.stet, choices.stet, leg.stet, seen.stet and outrun.stet. exhaustive.stet searches every route, with blanks.stet. Both run as Wasm, and take their keys from toolkit.stet. The long proofs are in the files that end in _proof. |
| rules/: the verdict | review.stet makes it, and has the three promises. advice.stet finds the lessons, credit.stet what you used, and order.stet your order. |
| rules/: progress | progress.stet counts your results, and schedule.stet chooses your next job. |
| page_tests/ | These test the whole page, a subject to a file. walk.tests has the steps of their drawn walks. |
| steps.tests, rules/helpers.tests | These are the helpers that tests share. The slow search is in rules/brute_force.tests. |

It uses Stet's look, icons, tabs, dialog and data table. Three parts that might have fitted were left, and the data table was left in one place:

- widgets/shortcuts runs an app's commands, treats Ctrl and ⌘ as one key, and draws the caps of the device that it's on. Here the chords are editing keys, which differ between two keyboards that you choose from.
- extra/code_view's field is a textarea, whose keys do different things in different browsers. The editor has to be the very one that's searched and replayed.
- extra/diff_view compares two finished versions. The marks here are by the letter, and share their text with a caret and a selection.
- extra/data_table isn't used for a proofread's corrections. They're three cards whose order is the point, with nothing to sort, search or page.
