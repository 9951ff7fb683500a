.verdict { display: grid; grid-template-columns: minmax(0, 1fr); gap: 1rem; outline: none }

header { display: flex; flex-wrap: wrap; align-items: end; gap: 0.6rem }
hgroup { margin: 0 auto 0 0 }
p { margin: 0 }
.long { color: var(--long) }
.short { color: var(--short) }

.takeaways {
  display: grid;
  grid-template-columns: repeat(auto-fit, minmax(min(100%, 28rem), 1fr));
  gap: 1rem 1.25rem;
}

.notes, figure, ul { display: grid; align-content: start; gap: 0.6rem; margin: 0; padding: 0 }
:is(ul, .no-lesson) + h2.eyebrow { margin-top: 0.6rem }

li { display: flex; flex-wrap: wrap; align-items: center; gap: 0.5rem 0.75rem; margin: 0 }
.used li { color: var(--short); font-weight: 600 }
.wasted li { color: var(--muted-foreground) }
.lessons li { padding: 0.9rem 1.25rem }
.lessons li > div { flex: 1 14rem }
.lessons p { color: var(--muted-foreground); font-size: 0.9rem }
.lessons .title { display: flex; flex-wrap: wrap; align-items: baseline; justify-content: space-between; gap: 0 0.5rem }
.chord { font-size: 1.35rem }

.corrections, ol { display: grid; gap: 0.6rem; margin: 0; padding: 0 }
ol { grid-template-columns: repeat(auto-fit, minmax(min(100%, 18rem), 1fr)); column-gap: 1.25rem }
.corrections li { display: grid; align-content: space-between; gap: 0.25rem; padding: 0.9rem 1.25rem }
.corrections span { display: inline-block; font-size: 0.9rem }
