import ./trainer
import ./views/desk { Desk }
import ./views/verdict { Verdict }

view Page() {
  <div class="page">
    <header>
      <p class="name"><img src="/icon.svg" alt=""/>"Shortcuts for Real Edits"</p>
    </header>
    <main>
      if trainer.review is some(review) { <Verdict review={review}/> } else { <Desk/> }
    </main>
  </div>
}
