.verdict { display: grid; grid-template-columns: minmax(0, 1fr); gap: 1rem }

header { display: flex; flex-wrap: wrap; align-items: end; gap: 0.6rem }
hgroup { margin: 0 auto 0 0 }
h1 { outline: none }
p { margin: 0 }
.long { color: var(--long) }
.short { color: var(--short) }

ul {
  display: grid;
  grid-template-columns: repeat(auto-fill, minmax(min(100%, 28rem), 1fr));
  gap: 0.75rem 1.25rem;
  margin: -0.4rem 0 0;
  padding: 0;
}

li { display: flex; flex-wrap: wrap; align-items: center; gap: 0.5rem 1rem; margin: 0; padding: 0.9rem 1.25rem }
li div { flex: 1 14rem }
li p { color: var(--muted-foreground); font-size: 0.9rem }
.chord { font-size: 1.35rem }
