import ./rules/keys { Keyboard }
import ./trainer
import ./views/desk { Desk }
import ./views/verdict { Verdict }

view Page() {
  <div class="page">
    <header>
      <p class="name"><img src="/icon.svg" alt=""/>"Shortcuts for Real Edits"</p>
      <KeyboardChoice/>
    </header>
    <main>
      if trainer.review is some(review) { <Verdict review={review}/> } else { <Desk/> }
    </main>
  </div>
}

view KeyboardChoice() {
  <div class="segmented" role="group" aria-label="Keyboard">
    for choice in Keyboard.all {
      <button aria-pressed={choice == trainer.keyboard} on.click={trainer.choose_keyboard(choice)}>
        {choice.label}
      </button>
    }
  </div>
}
