// Replays her route beside the shorter one, keystroke for keystroke.
import icons { Icon }
import ../display/hops { cell_height, cell_width, hops_through }
import ../rules/editor { frames_of }
import ../rules/job { Job }
import ../rules/keys { Keystroke }
import ../rules/review { Review }
import ./caps { Tape }
import ./sheet { Sheet }

pub view Race(review: Review) {
  var step = 0
  var is_playing = not Window.matches_media("(prefers-reduced-motion: reduce)")

  task play {
    run while @is_playing

    while @step < review.keys.size {
      await sleep(pause_after(@step, review))
      @step += 1
    }

    @is_playing = false
  }

  fn toggle() {
    if @step == review.keys.size { @step = 0 }
    @is_playing = not @is_playing
  }

  <div class="lanes">
    <Lane
      title="Your way"
      job={review.job}
      route={review.keys}
      step={@step}
      is_shortest={review.advice is none}
    />
    if review.advice is some(advice) {
      <Lane
        title="The short way"
        job={review.job}
        route={advice.route}
        step={@step}
        is_shortest={true}
      />
    }
  </div>
  <div class="controls">
    <button on.click={toggle()}>
      if @is_playing {
        <Icon name={icons.pause}/>"Pause"
      } else {
        <Icon name={icons.play}/>"Play"
      }
    </button>
    <input
      type="range"
      aria-label="Keystrokes replayed"
      min="0"
      max={review.keys.size}
      value={@step}
      on.input={
        @is_playing = false
        @step = value
      }
    />
  </div>
}

// The replay is slow enough to read until the short way is done, and then it hurries to the end.
fn pause_after(step: Int, review: Review) -> Duration {
  if step < review.fewest_keystrokes() { return 700ms }
  min(3s / (review.keys.size - review.fewest_keystrokes()), 200ms)
}

view Lane(title: Str, job: Job, route: [Keystroke], step: Int, is_shortest: Bool) {
  live frames = frames_of(job.start, route)
  live trail = hops_through(@frames)

  played = min(step, route.size)

  <section class="paper lane" class.shortest={is_shortest} aria-label={title}>
    <header>
      <h2>{title}</h2>
      if played == route.size {
        <p class="score done"><Icon name={icons.check}/>"Done in {route.size}"</p>
      } else {
        <p class="score">"{played} of {route.size}"</p>
      }
    </header>
    <Sheet job={job} buffer={@frames[played]}>
      <svg
        class="trail"
        viewBox="0 0 {cell_width} {cell_height}"
        preserveAspectRatio="none"
        aria-hidden="true"
      >
        <path d={@trail[..played].join("")}/>
      </svg>
    </Sheet>
    <footer><Tape route={route} played={played} keyboard={job.start.keyboard}/></footer>
  </section>
}
