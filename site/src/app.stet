import site
import widgets/tabs
import ./rules/keys { Keyboard }
import ./trainer
import ./views/desk { Desk }
import ./views/report { Report }
import ./views/verdict { Verdict }

// Setting a job takes dozens of searches, which are ten times quicker as Wasm.
const config = site.Config { wasm: ["site/src/rules/search", "site/src/rules/exhaustive"] }

view Page() {
  fn hear_enter(event: KeyEvent) {
    if trainer.screen != :practice or trainer.verdict is none or event.repeat { return }

    // On a button, Enter presses that button.
    if Window.find("button:focus", "").is_empty() { trainer.next_job() }
  }

  <div
    class="page"
    on.keydown.enter={hear_enter(event)}
    on.keydown.escape={if trainer.screen == :practice { trainer.start_over() }}
  >
    <header>
      <p class="name"><img src="/icon.svg" alt=""/>"Shortcuts for Real Edits"</p>
      <tabs.Tabs
        id="screens"
        aria-label="Screens"
        items={trainer.Screen.all}
        selected={trainer.screen}
        on.select={trainer.show(value)}
      >
        view label(screen) { {screen.label} }
      </tabs.Tabs>
      <KeyboardChoice/>
    </header>
    <main>
      <tabs.Panel id="screens">
        match (trainer.screen, trainer.verdict) {
          (:report, _) => <Report/>
          (:practice, some(finish)) => <Verdict review={finish.review} outcome={finish.outcome}/>
          (:practice, none) => <Desk/>
        }
      </tabs.Panel>
    </main>
  </div>
}

view KeyboardChoice() {
  <div class="segmented" role="group" aria-label="Keyboard">
    for choice in Keyboard.all {
      <button aria-pressed={choice == trainer.keyboard} on.click={trainer.choose_keyboard(choice)}>
        {choice.label}
      </button>
    }
  </div>
}
