// The screen that follows a finished job.
import icons { Icon }
import ../jobs/round { Outcome }
import ../rules/advice { Lesson }
import ../rules/keys { Keyboard }
import ../rules/review { Review, Split }
import ../trainer
import ./board { Board }
import ./caps { ShortcutCaps }
import ./race { Race }

pub view Verdict(review: Review, outcome: Outcome) {
  // She may still be typing when the job ends, and a space shouldn't scroll this screen.
  <section
    class="verdict"
    tabindex="-1"
    aria-labelledby="headline"
    autofocus
    on.keydown={if event.target_is_self and event.key == " " { event.prevent_default() }}
  >
    <header>
      <hgroup>
        <p class="eyebrow">
          "Job {trainer.round.id.number + 1} done"
          if outcome == :repeated { " again" }
          if outcome != :counted { ", just for practice" }
        </p>
        <h1 id="headline">
          <span class.long={review.advice is not none}>
            {review.keys.size.with_noun("keystroke", "keystrokes")}"."
          </span>" "
          <span class="short">
            if review.advice is some(found) {
              "It can be done in {found.route.size}."
            } else {
              "We can’t beat that."
            }
          </span>
        </h1>
      </hgroup>
      <button on.click={trainer.start_over()}>
        "Try it again"<kbd aria-hidden="true">"Esc"</kbd>
      </button>
      <button class="primary" on.click={trainer.next_job()}>
        "Next job"<kbd aria-hidden="true">"Enter"</kbd>
      </button>
    </header>
    <Race review={review}/>
    if review.job.is_proofread() { <Corrections splits={review.splits()}/> }
    <Takeaways review={review}/>
  </section>
}

view Corrections(splits: [Split]) {
  <div class="corrections">
    <h2 class="eyebrow">"The corrections, in your order"</h2>
    <ol>
      for split in splits key split.correction.row {
        <li class="paper">
          <strong>"Line {split.correction.row + 1}: {split.correction.instruction}"</strong>
          <p>
            <span class="long">"You spent {split.hers.with_noun("keystroke", "keystrokes")}."</span>
            if split.suggested is some(count) {
              " "<span class="short">"The short way spends {count}."</span>
            }
          </p>
        </li>
      }
    </ol>
  </div>
}

view Takeaways(review: Review) {
  keyboard = review.job.start.keyboard
  (lessons, wasted) = (review.lessons(), review.wasted())

  <div class="takeaways">
    <div class="notes">
      if not lessons.is_empty() {
        <h2 class="eyebrow">"What would have helped"</h2>
        <ul class="lessons">
          for lesson in lessons { <LessonCard lesson={lesson} keyboard={keyboard}/> }
        </ul>
      } else if review.advice is not none {
        <p class="no-lesson">
          "There was a more direct route, but no shortcut counts as overlooked."
        </p>
      }
      if not review.used.is_empty() {
        <h2 class="eyebrow">"What you used"</h2>
        <ul class="used">
          for shortcut in review.used {
            <li>
              <Icon name={icons.circle_check}/>
              <ShortcutCaps shortcut={shortcut} keyboard={keyboard}/>
              {shortcut.title}
            </li>
          }
        </ul>
      }
      if not wasted.is_empty() {
        <h2 class="eyebrow">"What made no difference"</h2>
        <ul class="wasted">
          for shortcut in wasted {
            <li><ShortcutCaps shortcut={shortcut} keyboard={keyboard}/>{shortcut.title}</li>
          }
        </ul>
      }
    </div>
    if lessons.first() is some(best) {
      <figure>
        <figcaption class="eyebrow">"Where to find it"</figcaption>
        <div inert><Board keyboard={keyboard} hinted={best.shortcut.keystroke}/></div>
      </figure>
    }
  </div>
}

view LessonCard(lesson: Lesson, keyboard: Keyboard) {
  <li class="paper">
    <span class="chord"><ShortcutCaps shortcut={lesson.shortcut} keyboard={keyboard}/></span>
    <div>
      <div class="title">
        <strong>{lesson.shortcut.title}</strong>" "
        match trainer.so_far.tally(lesson.shortcut).misses {
          0 => {}
          _ if trainer.so_far.set_aside.has(lesson.shortcut) => {}
          1 => <span class="badge warning">"It’ll be back"</span>
          misses => <span class="badge danger">"Missed {misses} times running"</span>
        }
      </div>
      <p>"Doing without it costs {lesson.saving.with_noun("keystroke", "keystrokes")}."</p>
    </div>
  </li>
}
