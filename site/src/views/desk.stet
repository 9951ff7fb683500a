// The screen on which she does a job.
import icons { Icon }
import ../display/chords { Chord }
import ../jobs/round { Hint }
import ../rules/keys { Keystroke }
import ../rules/places { text_of }
import ../trainer
import ./board { Board }
import ./caps { ShortcutCaps, Tape }
import ./sheet { Sheet }

pub view Desk() {
  <section class="desk">
    <header>
      <hgroup>
        <p class="eyebrow">"Job {trainer.round.id.number + 1}"</p>
        <h1 id="instruction">{trainer.round.attempt.job.instruction}</h1>
      </hgroup>
      <button
        class="ghost"
        disabled={trainer.round.attempt.keys.is_empty()}
        on.click={trainer.start_over()}
      >
        <Icon name={icons.rotate_ccw}/>"Start over"<kbd aria-hidden="true">"Esc"</kbd>
      </button>
      <button class="ghost" on.click={trainer.next_job()}>
        <Icon name={icons.skip_forward}/>"Skip"
      </button>
    </header>
    <div class="paper draft">
      <p class="subject">
        <span class="eyebrow">"Subject"</span>{trainer.round.attempt.job.subject}
      </p>
      <PracticeEditor/>
      if trainer.round.attempt.job.is_proofread() { <Corrected/> }
      <Recorder/>
    </div>
    <aside>
      <h2 class="eyebrow">"Make it read"</h2>
      <p class="target">{text_of(trainer.round.attempt.job.target)}</p>
      if trainer.crib is some(route) {
        <Crib route={route}/>
      } else if trainer.hint is some(hint) {
        <HintCard hint={hint}/>
      } else if trainer.so_far.jobs_done == 0 {
        <Welcome/>
      }
    </aside>
    <div class="keys">
      <Board
        key={(trainer.round.id.number, trainer.keyboard)}
        keyboard={trainer.keyboard}
        hinted={trainer.lit_key}
        pressed={trainer.round.attempt.keys.last()}
        on.press={trainer.press(value)}
      />
    </div>
  </section>
}

view Welcome() {
  <div class="welcome">
    <h2 class="eyebrow">"How it works"</h2>
    <p>
      "Edit it your usual way, and we’ll race your keys against ours. A held key counts each time it repeats."
    </p>
  </div>
}

view Crib(route: [Keystroke]) {
  <div class="hint">
    <h2 class="eyebrow">"The short way"</h2>
    <Tape route={route} played={route.size} keyboard={trainer.keyboard}/>
  </div>
}

view HintCard(hint: Hint) {
  // With other shortcuts set aside, it may save nothing, and then the hint promises nothing.
  Hint { shortcut, saving, partners } = hint

  <div class="hint">
    <h2 class="eyebrow">"Here’s that shortcut again"</h2>
    <p class="chord">
      <ShortcutCaps shortcut={shortcut} keyboard={trainer.keyboard}/>
    </p>
    <p>
      <strong>"{shortcut.title}."</strong>
      if saving > 0 {
        " It saves {saving.with_noun("keystroke", "keystrokes")} in this job."
      }
    </p>
    for partner in partners {
      if saving == 0 { continue }
      <p>
        "You’ll also need "<ShortcutCaps shortcut={partner} keyboard={trainer.keyboard}/>
        " to {partner.title.lower_ascii()}."
      </p>
    }
  </div>
}

view PracticeEditor() {
  fn hear(event: KeyEvent) {
    chord = Chord {
      key: event.key,
      shift: event.shift,
      ctrl: event.ctrl,
      alt: event.alt,
      meta: event.meta,
    }

    key = chord.meaning(trainer.keyboard) else return
    event.prevent_default()

    // Otherwise the page would take an Enter that finishes this job as asking for the next.
    event.stop_propagation()

    // The Enter that opened this job may still be down.
    if event.repeat and trainer.round.attempt.keys.is_empty() { return }
    trainer.press(key)
  }

  <div
    id="editor"
    role="textbox"
    aria-label="Practice editor"
    aria-multiline="true"
    aria-describedby="instruction"
    tabindex="0"
    autofocus
    on.keydown={hear(event)}
  >
    <Sheet job={trainer.round.attempt.job} buffer={trainer.round.attempt.editor.buffer}/>
  </div>
}

view Corrected() {
  (made, wanted) =
    (trainer.round.attempt.corrections_made(), trainer.round.attempt.job.corrections.size)

  <p class="corrected" role="status">
    <b>"{made} of {wanted} corrected"</b>
    if made == wanted { <span class="muted">", but something else is wrong."</span> }
  </p>
}

view Recorder() {
  pressed = trainer.round.attempt.keys

  <footer>
    <p class="count">{pressed.size.with_noun("keystroke", "keystrokes")}</p>
    if pressed.is_empty() {
      <p class="muted">"Keys only. The mouse is off duty."</p>
    } else {
      <Tape route={pressed} played={pressed.size} keyboard={trainer.keyboard}/>
    }
  </footer>
}
