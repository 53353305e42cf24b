html,
body { background: var(--desk) }

.top-bar {
  display: flex;
  flex-wrap: wrap;
  align-items: center;
  gap: 0.25rem;
  padding: 0.5rem 1.25rem;
  background: var(--card);
  border-bottom: 1px solid var(--border);
}

.title {
  display: flex;
  align-items: center;
  gap: 0.5rem;
  margin-right: auto;
  font-weight: 600;
  color: var(--primary-text);
}

main {
  display: grid;
  grid-template-columns: minmax(0, 1fr);
  gap: 1rem;
  max-width: 96rem;
  margin-inline: auto;
  padding: 1rem 1.25rem 3rem;
}

.panel {
  display: flex;
  flex-direction: column;
  gap: 0.75rem;
  min-width: 0;
  padding: 1rem 1.25rem;
  background: var(--card);
  border: 1px solid var(--border);
  border-radius: 0.75rem;
}

.panel :is(h1, h2, p) { margin: 0 }
h1 { font-size: 1.4rem; overflow-wrap: anywhere }
h1 small { font-size: 1rem; font-weight: 400; color: var(--muted-foreground) }
h2 { font-size: 1.05rem }

.bench { display: grid; grid-template-columns: minmax(0, 1fr) 23rem; gap: 1rem }
.sidebar { display: flex; flex-direction: column; gap: 1rem }

@media screen and (width < 62rem) {
  .bench { grid-template-columns: minmax(0, 1fr) }
}

.evidence { display: grid; grid-template-columns: minmax(0, 4fr) minmax(0, 3fr); gap: 1rem }

@media (width < 82rem) {
  .evidence { grid-template-columns: minmax(0, 1fr) }
}

@media screen and (width < 40rem) {
  main { padding-inline: 0.5rem }
  .panel { padding-inline: 0.75rem }
  .top-bar { gap: 0; justify-content: space-between; padding-inline: 0.5rem }
  .top-bar button { padding-inline: 0.45rem }
  .title { flex-basis: 100%; padding: 0.25rem 0.45rem }

  /* The word is still the button's name for a screen reader. */
  .top-bar .word { position: absolute; width: 1px; height: 1px; overflow: hidden; clip-path: inset(50%) }
}
