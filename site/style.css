@import "stet/look";
@import "./styles/chart.css";
@import "./styles/panels.css";

@palette { color: #0b7285; gray: cool }

:root {
  --font-size: 15px;
  --desk: light-dark(#f1f5f6, #0d1315);
  --curve: light-dark(#0b7285, #4fd1e5);
  --band: light-dark(#334155, #cbd5e1);
  --band-fill: light-dark(#0b728514, #4fd1e514);
  --missed: light-dark(#c2255c, #f783ac);
  --jump: light-dark(#3b48c4, #91a7ff);
  --met: light-dark(#22753a, #69db7c);
}

html,
body { background: var(--desk) }

.top-bar {
  display: flex;
  flex-wrap: wrap;
  align-items: center;
  gap: 0.25rem;
  padding: 0.5rem 1.25rem;
  background: var(--card);
  border-bottom: 1px solid var(--border);
}

.title {
  display: flex;
  align-items: center;
  gap: 0.5rem;
  margin-right: auto;
  font-weight: 600;
  color: var(--primary-text);
}

main {
  display: grid;
  grid-template-columns: minmax(0, 1fr);
  gap: 1rem;
  max-width: 96rem;
  margin-inline: auto;
  padding: 1rem 1.25rem 3rem;
}

.panel {
  display: flex;
  flex-direction: column;
  gap: 0.75rem;
  min-width: 0;
  padding: 1rem 1.25rem;
  background: var(--card);
  border: 1px solid var(--border);
  border-radius: 0.75rem;
  --background: var(--card);
}

.panel :is(h1, h2, p) { margin: 0 }
h1 { font-size: 1.4rem; overflow-wrap: anywhere }
h1 small { font-size: 1rem; font-weight: 400; color: var(--muted-foreground) }
h2 { font-size: 1.05rem }

.bench { display: grid; grid-template-columns: minmax(0, 1fr) 23rem; gap: 1rem }
.sidebar { display: flex; flex-direction: column; gap: 1rem }

@media screen and (width < 62rem) {
  .bench { grid-template-columns: minmax(0, 1fr) }
}

.evidence { display: grid; grid-template-columns: repeat(auto-fit, minmax(min(100%, 40rem), 1fr)); gap: 1rem }
