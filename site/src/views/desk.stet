// The screen on which she does a job.
import icons { Icon }
import ../display/chords { Chord }
import ../rules/places { text_of }
import ../trainer
import ./caps { Tape }
import ./sheet { Sheet }

pub view Desk() {
  <section class="desk">
    <header>
      <hgroup><h1 id="instruction">{trainer.attempt.job.instruction}</h1></hgroup>
      <button
        class="ghost"
        disabled={trainer.attempt.keys.is_empty()}
        on.click={trainer.start_over()}
      >
        <Icon name={icons.rotate_ccw}/>"Start over"
      </button>
    </header>
    <div class="paper draft">
      <p class="subject"><span class="eyebrow">"Subject"</span>{trainer.attempt.job.subject}</p>
      <PracticeEditor/>
      <Recorder/>
    </div>
    <aside>
      <h2 class="eyebrow">"Make it read"</h2>
      <p class="target">{text_of(trainer.attempt.job.target)}</p>
    </aside>
  </section>
}

view PracticeEditor() {
  fn hear(event: KeyEvent) {
    chord = Chord {
      key: event.key,
      shift: event.shift,
      ctrl: event.ctrl,
      alt: event.alt,
      meta: event.meta,
    }

    key = chord.meaning(trainer.attempt.job.start.keyboard) else return
    event.prevent_default()
    trainer.press(key)
  }

  <div
    id="editor"
    role="textbox"
    aria-label="Practice editor"
    aria-multiline="true"
    aria-describedby="instruction"
    tabindex="0"
    autofocus
    on.keydown={hear(event)}
  >
    <Sheet job={trainer.attempt.job} buffer={trainer.attempt.editor.buffer}/>
  </div>
}

view Recorder() {
  pressed = trainer.attempt.keys

  <footer>
    <p class="count">{pressed.size.with_noun("keystroke", "keystrokes")}</p>
    if pressed.is_empty() {
      <p class="muted">"Edit it your usual way, but with keys alone. The mouse is off duty."</p>
    } else {
      <Tape route={pressed} played={pressed.size} keyboard={trainer.attempt.job.start.keyboard}/>
    }
  </footer>
}
