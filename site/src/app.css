.page {
  max-width: 76rem;
  margin-inline: auto;
  padding: 0 clamp(0.75rem, 3vw, 2rem) 1.5rem;
}

header {
  display: flex;
  flex-wrap: wrap;
  align-items: center;
  gap: 0.5rem 1.5rem;
  padding-block: 1rem 1.25rem;
}

.name {
  display: flex;
  align-items: center;
  gap: 0.6rem;
  margin: 0 auto 0 0;
  font: 700 1.2rem var(--font-heading);
}

.name img { width: 1.9rem }
