// The screen that shows how she's getting on, overall and with each shortcut.
import fields
import extra/data_table
import widgets/dialog
import ../rules/progress { Progress, Score, Standing }
import ../rules/shortcut { Shortcut }
import ../trainer
import ./caps { ShortcutCaps }

pub view Report() {
  <section class="report">
    <header>
      <h1>
        "You’re using {trainer.so_far.known().size} of {trainer.so_far.kept().size} shortcuts."
      </h1>
      <button on.click={trainer.ask_for(:proofread)}>"Proofread a memo"</button>
    </header>
    <RecentJobs scores={trainer.so_far.recent_scores}/>
    <ShortcutTable/>
    <footer>
      <p class="muted">
        "{trainer.so_far.jobs_done.with_noun("job", "jobs")} done. Your progress stays in this browser."
      </p>
      <button
        class="ghost"
        on.click={
          if await dialog.confirm("Erase your progress?", accept: "Erase", is_destructive: true) {
            trainer.erase_progress()
          }
        }
      >
        "Erase my progress"
      </button>
    </footer>
    <dialog.ConfirmDialog/>
  </section>
}

view RecentJobs(scores: [Score]) {
  <figure class="paper">
    if scores.map(score => score.used).max() is some(most) {
      <figcaption>
        <span class="eyebrow">
          if scores.size == 1 { "Your last job" } else { "Your last {scores.size} jobs" }
        </span>
        needed = scores.sum(score => score.needed)
        <p class="needed">
          <b>"{needed}"</b>
          if needed == 1 { " keystroke needed" } else { " keystrokes needed" }
        </p>
        <p class="extra">
          <b>"{scores.sum(score => score.used - score.needed)}"</b>" more that you spent"
        </p>
      </figcaption>
      <ol
        class="bars"
        aria-label="Keystrokes in each job"
        style.--count={scores.size}
        style.--digits={"{most}".size}
      >
        for i, score in scores key i {
          <li aria-label="{score.used} used, {score.needed} needed">
            <small>"{score.used}"</small>
            if score.used > score.needed {
              <span
                class="extra"
                style.height="{bar_height(score.used - score.needed, most)}rem"
              ></span>
            }
            <span class="needed" style.height="{bar_height(score.needed, most)}rem"></span>
            <small>"{score.needed}"</small>
          </li>
        }
      </ol>
    } else {
      <p class="muted">
        "Finish a job, and this will chart the keystrokes that you used against those that it needed."
      </p>
    }
  </figure>
}

fn bar_height(keystrokes: Int, most: Int) -> F64 { 6.0 * F64(keystrokes) / F64(max(most, 1)) }

// `urgency` is the standing as a number, so that its column sorts from the worst to the best.
data Row { shortcut: Shortcut, title: Text, urgency: Int, used: Int, overlooked: Int, lost: Int }
Row is fields.Fields

fn row_for(shortcut: Shortcut, so_far: Progress) -> Row {
  tally = so_far.tally(shortcut)
  Row {
    shortcut,
    title: shortcut.title,
    urgency: Int(so_far.standing(shortcut)),
    used: tally.used,
    overlooked: tally.overlooked,
    lost: tally.keystrokes_lost,
  }
}

const columns = [
  data_table.column("title", "Shortcut"),
  data_table.column("shortcut", "Keys", sortable: false),
  data_table.column("urgency", "Standing"),
  data_table.column("used", "Used", numeric: true),
  data_table.column("overlooked", "Overlooked", numeric: true),
  data_table.column("lost", "Would have saved", numeric: true),
  // A column with a width cuts off whatever is wider, so this one goes by its buttons.
  data_table.Column { ..data_table.actions_column("Actions"), width: none },
]

table tone_of(standing: Standing) -> Literal {
  :keeps_slipping      => "danger"
  :overlooked          => "warning"
  :in_use              => "success"
  :unmet or :set_aside => "muted"
}

view ShortcutTable() {
  live rows = Shortcut.all.map(shortcut => row_for(shortcut, trainer.so_far))
  live table = data_table.table(@rows, row => row.title, columns, default_sort: "urgency")

  <div class="paper shortcut-table">
    <data_table.Table table={@table} label="Shortcuts" class="in-pane">
      view cell(row, field) {
        standing = Standing.all[row.urgency]
        match field {
          "shortcut" => <ShortcutCaps shortcut={row.shortcut} keyboard={trainer.keyboard}/>
          "urgency" => <span class="badge {tone_of(standing)}">{standing.label}</span>
          "actions" => <Actions shortcut={row.shortcut} is_set_aside={standing == :set_aside}/>
          else => "{@table.cell_text(row, field)}"
        }
      }
    </data_table.Table>
  </div>
}

// One button both sets aside and brings back, so that it keeps the focus.
view Actions(shortcut: Shortcut, is_set_aside: Bool) {
  label = if is_set_aside { "Bring back" } else { "Set aside" }

  <div class="row-actions">
    if not is_set_aside {
      <button
        aria-label="Practice: {shortcut.title}"
        on.click={trainer.ask_for(:single_change(shortcut))}
      >
        "Practice"
      </button>
    }
    <button
      aria-label="{label}: {shortcut.title}"
      disabled={not is_set_aside and not trainer.so_far.can_set_aside(shortcut)}
      on.click={
        if is_set_aside { trainer.bring_back(shortcut) } else { trainer.set_aside(shortcut) }
      }
    >
      {label}
    </button>
  </div>
}
