import ./views/desk { Desk }

view Page() {
  <div class="page">
    <header>
      <p class="name"><img src="/icon.svg" alt=""/>"Shortcuts for Real Edits"</p>
    </header>
    <main><Desk/></main>
  </div>
}
