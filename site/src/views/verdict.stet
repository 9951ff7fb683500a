// The screen that follows a finished job.
import icons { Icon }
import ../rules/advice { Lesson }
import ../rules/review { Review }
import ../trainer
import ./caps { ShortcutCaps }
import ./race { Race }

pub view Verdict(review: Review) {
  <section class="verdict">
    <header>
      <hgroup>
        <h1 tabindex="-1" autofocus>
          <span class.long={review.advice is not none}>
            {review.keys.size.with_noun("keystroke", "keystrokes")}"."
          </span>" "
          <span class="short">
            if review.advice is some(found) {
              "It can be done in {found.route.size}."
            } else {
              "We can’t beat that."
            }
          </span>
        </h1>
      </hgroup>
      <button on.click={trainer.start_over()}><Icon name={icons.rotate_ccw}/>"Try it again"</button>
    </header>
    <Race review={review}/>
    if not review.lessons().is_empty() {
      <h2 class="eyebrow">"What would have helped"</h2>
      <ul class="lessons">
        for lesson in review.lessons() { <LessonCard lesson={lesson} review={review}/> }
      </ul>
    } else if review.advice is not none {
      <p class="no-lesson">
        "You overlooked no shortcut here. The keys that you know had a more direct route."
      </p>
    }
  </section>
}

view LessonCard(lesson: Lesson, review: Review) {
  <li class="paper">
    <span class="chord">
      <ShortcutCaps shortcut={lesson.shortcut} keyboard={review.job.start.keyboard}/>
    </span>
    <div>
      <strong>{lesson.shortcut.title}</strong>
      <p>"Saves {lesson.saving.with_noun("keystroke", "keystrokes")} here."</p>
    </div>
  </li>
}
