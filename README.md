# Shortcuts for Real Edits

A keyboard shortcut trainer. It gives you a few lines of an office memo and a small change to make, records your keys, and then races them against the shortest route that it can find. Shortcuts that you overlook come back in new jobs.

It's a web page with no server, written in Stet. Stet's pages are experimental, and this one has only been tried in Chromium on Linux.

    stet run --watch       # serves it at http://127.0.0.1:8080
    stet prove             # proves its claims
    stet test --scripts    # runs its tests, which need Node 22.15 or later, and Chromium
    stet release           # writes the site to site/dist

## Using it

Make the change with the keyboard. Red text has to go, and a green flag shows what's missing. The job ends as soon as the text is right, and both routes replay. Then Enter gives you the next job, and Esc lets you try this one again with the short way beside it.

**Your shortcuts** shows how you're doing with each of the 17, and sets a job for any that you choose, or a proofread. You can also set shortcuts aside there. There are Windows and Mac keys, and the keyboard on the screen can be tapped. Progress is kept in your browser.

"Practice" and "Proofread a memo" skip a job that has been on the screen. If it hasn't been, the new job takes its number, and no shortcut loses its turn and no proofread its memo.

The page fits a window from 320 to 1920 pixels wide, and the chart's bars go on to more rows when their numbers need the room. In a high-contrast theme, a selection and the lit keys have the theme's highlight color. A bar is then solid for the keystrokes that were needed, and hollow for the rest.

## Proofreads

A *proofread* is a memo with three slips, of different kinds and on different lines, and no hint. The caret begins at the top, and you may go in any order.

- **When.** Jobs 5, 10, 15 and so on are proofreads if four or more shortcuts are in use when the job before ends, unless that was a proofread too. "Proofread a memo" sets one at any time, and "Practice" always sets a single change. A proofread is no shortcut's turn, and any that isn't set aside may have the job after it.
- **Which.** Proofreads go through all 16 memos before one comes back, with different slips. A reload or a change of keyboards keeps the memo and its slips.
- **A correction is *made*** while its right line stands whole as one of the text's lines. The job ends only when the whole text is right.
- ***Your order*** is the order in which the corrections were made for good. In a tie, the upper line goes first.
- **The suggestion keeps your order.** Here a direct route makes each correction in turn, by a direct route from where the last left the caret. The suggestion is a shortest one, taken as a whole.
- **A shortcut is overlooked only if it saves three keystrokes or more** in the whole proofread.
- **The verdict lists the corrections in your order.** Each has the keystrokes from just after the one before was made for good until it was, and the last also has any that follow.

A proofread counts as one job, and the other rules below apply to it too.

## Setting a shortcut aside

If your keyboard lacks a key, or you just don't want a shortcut, press "Set aside" in its row of **Your shortcuts**, and "Bring back" when you do. Neither changes any counts. You must keep at least two. The choice is saved with your progress, for both keyboards, and erasing progress brings everything back.

While a shortcut is set aside:

- **It's in no suggestion,** even if you pressed it. The suggestion is a shortest direct route without it, and the other shortcuts get their lessons from that route.
- **It's never overlooked, and no hint names it.** Other shortcuts' jobs are chosen and measured without it.
- **It gets no job,** and goes on waiting while the rest take their turns. A single change that was set for it, or was due next, goes to the next shortcut in turn, under the same number.
- **It isn't in use,** so it doesn't count toward a proofread, and the heading leaves it out of both numbers.

Either button acts on the job as changing keyboards does, but you stay on the table. A verdict goes by what's set aside when the job ends, in whichever tab you chose that.

With nothing set aside, or just the eight that have Home or End in them, every single change saves something with the shortcut that it's set for.

## Limits

- **Other choices of what to set aside** can leave a shortcut with a job where it saves nothing. It still gets its turn, and its hint gives no saving and names no other.
- **Two tabs can upset the turns, or let a second go count.** If another tab has changed or erased the job that you're on, the wrong shortcut may lose its turn, or a job may come back. [REVIEWS.md](REVIEWS.md) has examples.
- **Roundabout routes are checked only up to six keystrokes.** So a longer trick may do as well without a shortcut that's counted as overlooked.
- **An overlooked shortcut may only stand in for another,** as Ctrl+A can for Ctrl+End.
- **With shortcuts set aside, a rare proofread's verdict takes a few seconds,** and the page is frozen meanwhile.
- **The page is blank without WebAssembly,** and doesn't say why.

## The rules that it keeps

A *direct route* travels to the change, by any moves and selections, and makes all of it there, without the clipboard or Undo. In a proofread it does that for each correction, in your order. The page suggests only those, and [direct.stet](site/src/rules/direct.stet) defines them exactly. To *do without* a shortcut is to finish with letters, plain keys, any keys that you pressed, and the suggestion's other keys.

A shortcut that you pressed *made no difference* if your same keys would also have finished the job with every press of it left out, along with any Undo that took one of those presses back. It's then neither used nor overlooked: it gets no tick and no lesson, none of its counts change, and the verdict lists it apart. For the suggestion and for other lessons, it's still one of your own keys. Any other that you pressed is used. That rule has limits:

- It asks whether your keys needed the shortcut, and not whether it saved any. A jump the wrong way is used, if the arrows that brought you back would overshoot without it.
- Each shortcut is judged by itself. If either of two would have done, as with End and then Ctrl+End on the last line, neither is used. Two that cancel out can both be.
- All of a shortcut's presses are judged together. The keys that are left may finish the job early, and every Redo is among them.

### Proved

Four gaps are shared by several rules:

- **Long roundabout routes.** An overlooked shortcut is checked against direct routes, your own route, and every route of up to six keystrokes that doesn't paste. So a longer trick, a route that pastes, or another order in a proofread may do as well without it.
- **Two tabs.** The proofs know a job only by its number, and take it to be the job that's saved. [Limits](#limits) says what can happen when it isn't.
- **The editor.** The proofs take it as it is. What each key does is only tested, and so is telling whether a correction has been made.
- **The page.** What it draws and saves is only tested. No proof says how long a search takes, or covers a call that panics.

The rules for a verdict hold for every job and every sequence of keystrokes. Their claims are in [review.stet](site/src/rules/review.stet).

| Rule | Where else the proof stops |
|-|-|
| **Any keys that produce exactly the target text complete the job,** and no others do. | |
| **A suggested route produces that same text, in fewer keystrokes than you used.** | |
| **A shortcut is never counted as overlooked where it would have saved nothing.** You didn't press it, the suggestion does, and doing without it takes more keystrokes. | A shortcut that's in neither your route nor the suggestion may have done as well. |
| **A proofread's suggestion makes the corrections in your order.** | |
| **In a proofread, a shortcut is overlooked only if doing without it costs three keystrokes or more.** | |
| **The keystrokes listed for the corrections add up to the total,** both yours and the suggestion's, and none is negative. | That each correction is listed with its own count is only tested. |
| **A shortcut that's set aside is never suggested or overlooked.** | That a change in another tab is seen in time is only tested. |
| A shortcut counts as used if you pressed it and it made a difference, and not otherwise. | Which Undos are left out along with its presses is only tested. |
| Each shortcut in the suggestion that you didn't press gets a lesson, unless doing without it costs nothing, or less than three keystrokes in a proofread. | |
| A saving is exactly how much longer the best way of doing without the shortcut is, among direct routes and your own. | |
| No direct route is shorter than the suggestion, or than yours when nothing is suggested. | One may be shorter if it uses a shortcut that's set aside, or a Mac's ⌘+⌫ or ⌘+fn ⌫ that you didn't press. |

The rules for your progress and your jobs have their claims in [progress.stet](site/src/rules/progress.stet), [drills.stet](site/src/jobs/drills.stet) and [trainer.stet](site/src/trainer.stet). To set a single change, the page makes several *drafts* of it, and measures what the shortcut saves in each.

| Rule | Where else the proof stops |
|-|-|
| Finishing a job adds one miss, and the lesson's saving, to each shortcut that was overlooked. Each one that was used gains a use and loses its misses. No other's counts change. | That nothing else changes the counts, apart from erasing them, is only tested. |
| Only the current job can be finished or skipped, and either moves on to the next. Skipping counts nothing. | That the page passes in the right job is only tested. |
| Two jobs in three go to the shortcuts that keep slipping, or else to those that were overlooked once. The rest go round all that you keep. Whichever has waited longest goes first, and none gets two jobs running. | That a shortcut's next job is a new one is only tested. A job that you ask for is outside this rule. |
| **No job is set for a shortcut that's set aside,** no other job is measured with it, and no hint names it. | |
| You can set aside any shortcut but your last two, and can always bring one back. Neither changes a count, a wait or the job's number. A job that was for it goes to the next shortcut in turn. | Finding which shortcut had the job before, so as to pass it over, is only tested. So is what the buttons do to the job on the screen. |
| The next job is a proofread exactly when [Proofreads](#proofreads) says so, and a proofread is no shortcut's turn. | |
| Putting the job that you ask for in another's place changes no number, count or wait, and uses up no memo. | That the page first skips a job that you've seen, and no other, is only tested. |
| You get the draft with the greatest measured saving, whatever its length. In a tie, one of up to six keystrokes goes first. | Making the drafts is only tested, and so is that none is measured too low. So the proof doesn't say that your job saves anything. |
| A hint's saving keeps the rules for a lesson's, with the shortcuts that you already use in place of the keys that you pressed. The hint names any other shortcut that the saving needs, unless you already use it. | It says nothing of a hint that gives no saving. A hint's search stops at 1,000 keystrokes. |

### Only tested

- That no route which pastes does as well without an overlooked shortcut. A brute-force search checks that up to six keystrokes, on drawn single changes, with drawn keys pressed.
- What each of the editor's keys does, by examples, and that each chord is read as the right keystroke. No test compares it with a real word processor.
- Which press an Undo took back, against a model, with drawn keys.
- That the most valuable lesson comes first, and that a suggestion prefers plain keys and your own.
- Which finishes count and how they're headed, against a model, with drawn steps in two tabs.
- That some draft saves something, with nothing set aside or no Home or End. That's tried for every memo and slip with all the other shortcuts in use, and for drawn jobs with fewer.
- That only a job that has been on the screen uses up a turn or a memo, with drawn steps in one tab.
- That every control shows whole, that the chart's numbers keep apart, and that marks can be seen with forced colors. The scripts in test/ check those in Chromium, which only emulates a contrast theme.
- Which memo and slips a proofread has, how they're marked, and that each stage of a direct route through it mends just its own line.
- The recent scores, and all that the page draws and saves.

### Checked as it runs

- That a job's text has neither U+0000 nor U+FFFF, which the search of every route types in place of real letters.
- That you keep at least two shortcuts, and that the saved job is for one of them. Saved progress that breaks this is treated as damaged.
- That a proofread's target has all of its corrections, and that making them in turn makes none too soon and undoes none.

## Choices that the brief left open

- A chord such as Ctrl+Shift+End is one keystroke. So is each repeat of a held key, and an editing key that has no effect.
- A shortcut gets the drafted job where it saves the most, whatever its length. When savings tie, a job of up to six keystrokes goes before a longer one.
- Where a suggestion has over six keystrokes, its lessons and a hint's saving are checked against direct routes, your own, and every route of up to six keystrokes. Trying longer ones would keep you waiting.
- A Mac's ⌘+⌫ and ⌘+fn ⌫ aren't among the 17. They're suggested only if you pressed them in that job.
- The editor copies no one program. ↑ on the first line and ↓ on the last do nothing. Apart from ← and →, a move leaves a selection from its caret. Shift+Delete deletes without cutting, and Insert, Page Up, Page Down, Ctrl+↑, Ctrl+↓ and a Mac's Ctrl keys aren't editing keys.
- The mouse doesn't move the caret. Cut, copy, paste, Undo and Redo work and are counted, but are never suggested. The clipboard is the editor's own, and the editor holds up to 1,000 characters.
- The arrows, Backspace, Delete, Shift+← and Shift+→ are plain keys, and not shortcuts.
- A trick that spoils the text and mends it doesn't lower a saving, unless you used it. But one that's as short as the suggestion makes the saving 0, so the shortcut isn't overlooked, within the limit of six that's given above.
- A shortcut that only helps along with another that you missed is overlooked, since it does save keystrokes in the route that you're shown.
- Each overlooked shortcut is valued with the help of the others in its route, so their savings needn't add up to the difference between the routes.
- Only your first finish of a job counts. Starting over before then is free, and changing keyboards starts the job over. After it, changing keyboards goes on to the next job, even during a second go.
- A job that another tab has moved past doesn't count. Its first finish here is headed "done, just for practice".
- Using a shortcut in a job that counts clears its misses. One that has two or more "keeps slipping".
- Two jobs in three go to the shortcuts that keep slipping, or else to those that were overlooked once. The rest go round all that aren't set aside. Whichever has waited longest goes first, and none gets two jobs running unless you ask.
- Each shortcut goes through all 16 memos before it has one again. "Select everything" has 5 replies of its own instead.
- A job gives its shortcut away only if you've overlooked it or asked for it. That hint also names any other shortcut that its saving depends on, unless you already use it.
- A hint that you asked for doesn't outlast a reload, though its job does.
- In a proofread, a direct route never makes two corrections with one edit, though you may. It leaves a corrected line whole, except that it may retype some of the last one on its way to a line below, since the upper line goes first in a tie.
- A proofread's suggestion has its keystrokes shared out by the same rule as yours. Of two corrections that you make at once, the lower is listed with 0, unless it's the last and more keys follow.
- A trick of up to six keystrokes keeps a shortcut from being overlooked in a proofread if it comes within two of the suggestion.
- A mumble early in a line and one late in it count as one kind, so no proofread has both. A memo that comes back has none of the kinds that it had the time before.
- A proofread that you skip has had its memo's turn.
- A job that you've seen is still one that you've seen when the table starts it over, even if a change of keyboards gives it another slip. One that's handed on to another shortcut is new, and so is job 1 after you erase your progress.
- If two tabs have different kinds of job under one number, the one that ends first decides whether it was a proofread.
- A shortcut that's set aside still works, and counts as used if it makes a difference. If you pressed it, it's one of your own keys when another's saving is worked out, so you aren't blamed for a shortcut that would have saved nothing over it.
- With Shift+Home and Shift+End both set aside, the two that select a word get an interruption to cut in place of a mumble. It takes in a line break, so selecting a word back goes with Shift+↓, and a word forward with Shift+↑. If that one is set aside too, the job stays a mumble.
- Like a change of keyboards, setting a shortcut aside leaves another tab's job and keystrokes alone, even if that job was for it. A hint or a short way there that names it is taken away. A verdict that's already showing stays.
- A job that's handed on passes over the shortcut that had the job before. A proofread that's already due stays one, though fewer than four shortcuts may now be in use.
- Shortcuts that are set aside come last when the table is sorted by standing.

## The code

It's all in site/src, apart from the scripts in test/.

| | |
|-|-|
| rules/ | The editor, the review and the tallies, with their claims. search.stet searches direct routes, and exhaustive.stet every route. Both run as Wasm. leg.stet splits a proofread's route by its corrections, outrun.stet keeps that search short, and order.stet finds your order. |
| jobs/ | The memos, the slips that spoil them, the choice of a job for a shortcut, and the proofreads |
| display/ | Plain functions behind the drawing: chords, proofreader's marks, trails and the keyboard's layout |
| trainer.stet | The page's state |
| app.stet, views/ | What it draws |

It uses Stet's look, icons, tabs, dialog and data table. Three parts that might have fitted were left, and the data table was left in one place:

- **widgets/shortcuts** runs an app's commands, treats Ctrl and ⌘ as one key, and draws the caps of the device that it's on. Here the chords are editing keys, which differ between two keyboards that you choose from.
- **extra/code_view's field** is a textarea, whose keys do different things in different browsers. The editor has to be the very one that's searched and replayed.
- **extra/diff_view** compares two finished versions. The marks here are by the letter, and share their text with a caret and a selection.
- **extra/data_table** isn't used for a proofread's corrections. They're three cards whose order is the point, with nothing to sort, search or page.
