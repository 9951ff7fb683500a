# Shortcuts for Real Edits

A keyboard shortcut trainer. It gives you a few lines of an office memo and a small change to make, records your keys, and then races them against the shortest route that it can find. Shortcuts that you overlook come back in new jobs.

It's a web page with no server, written in Stet. Stet's pages are experimental, and this one has only been tried in Chromium on Linux.

    stet run --watch    # serves it at http://127.0.0.1:8080
    stet prove          # proves its claims
    stet test           # runs its tests, which need Node 22.15 or later, and Chromium
    stet release        # writes the site to site/dist

## Using it

Make the change with the keyboard. Red text has to go, and a green flag shows what's missing. The job ends as soon as the text is right, and both routes replay. Then Enter gives you the next job, and Esc lets you try this one again with the short way beside it.

**Your shortcuts** shows how you're doing with each of the 17, and sets a job for any that you choose. There are Windows and Mac keys, and the keyboard on the screen can be tapped. Progress is kept in your browser.

## The rules that it keeps

A *direct route* travels to the change and makes all of it there, with no clipboard or Undo. Those are the routes that the page searches, and [direct.stet](site/src/rules/direct.stet) defines them exactly.

These are **proved**, for every job and every sequence of keystrokes. The first four are in [review.stet](site/src/rules/review.stet).

- **Any keys that produce exactly the target text complete the job,** and no others do.
- **A suggested route produces that same text, in fewer keystrokes than you used.**
- **A shortcut is never counted as overlooked where it would have saved nothing.** It counts only if you didn't press it, the suggested route does, and doing without it is longer by at least the saving that's shown. "Doing without it" covers your own route, and every direct route made of plain keys, the shortcuts that you pressed and the suggestion's other shortcuts.
- No direct route is shorter than the suggested one, or than yours when nothing is suggested.
- Recording a job adds one miss to each shortcut that was overlooked in it, and to no other. Only the current job can be recorded, and that moves on to the next.
- Of the jobs that are drafted for a shortcut, the one that's chosen has the greatest measured saving.

These are **only tested**.

- That no indirect route does as well without an overlooked shortcut. A brute-force search checks that on a sample of real jobs.
- That the editor's keys do what they would in a word processor, and that each chord is read as the right keystroke. The proofs take the editor as it is.
- That every shortcut gets a job in which it saves something, and that it's measured against the shortcuts that you already use.
- That overlooked shortcuts come back in the order below.
- All that the page draws and saves.

## Choices that the brief left open

- A chord such as Ctrl+Shift+End is one keystroke. So is each repeat of a held key, and an editing key that has no effect.
- The mouse doesn't move the caret. Cut, copy, paste, Undo and Redo work and are counted, but are never suggested. The clipboard is the editor's own, and the editor holds up to 1,000 characters.
- The arrows, Backspace, Delete, Shift+← and Shift+→ are plain keys, and not shortcuts.
- Each overlooked shortcut is valued with the help of the others in its route, so their savings needn't add up to the difference between the routes.
- Only your first finish of a job counts. Starting over before then is free, and changing keyboards starts the job over.
- Pressing a shortcut in a job that counts clears its misses. One that has two or more "keeps slipping".
- Two jobs in three go to the shortcuts that keep slipping, or else to those that were overlooked once. The rest go round all 17. Whichever has waited longest goes first, and none gets two jobs running unless you ask.
- A job gives its shortcut away only if you've overlooked it or asked for it.

## The code

It's all in site/src.

| | |
|-|-|
| rules/ | The editor, the search, the review and the tallies, with their claims. The search runs as Wasm. |
| jobs/ | The memos, the slips that spoil them, and the choice of a job for a shortcut |
| display/ | Plain functions behind the drawing: chords, proofreader's marks, trails and the keyboard's layout |
| trainer.stet | The page's state |
| app.stet, views/ | What it draws |

It uses Stet's look, icons, tabs, dialog and data table. Three parts that might have fitted were left:

- **widgets/shortcuts** runs an app's commands, treats Ctrl and ⌘ as one key, and draws the caps of the device that it's on. Here the chords are editing keys, which differ between two keyboards that you choose from.
- **extra/code_view's field** is a textarea, whose keys do different things in different browsers. The editor has to be the very one that's searched and replayed.
- **extra/diff_view** compares two finished versions. The marks here are by the letter, and share their text with a caret and a selection.
