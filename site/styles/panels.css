.verdict {
  --tone: var(--missed);
  gap: 0.4rem;
  min-height: 13rem; /* The settings below shouldn't move as the words change. */
  border-top: 4px solid var(--tone);
}

.verdict.met { --tone: var(--met) }
.verdict h2 { display: flex; align-items: center; gap: 0.4rem; font-size: 1rem; color: var(--tone) }
.verdict p { font-size: 0.875rem }
.verdict .alert { padding: 0.4rem 0.6rem }
.verdict .worst { display: flex; align-items: center; gap: 0.75rem; line-height: 1.25; color: var(--muted-foreground) }
.worst strong { font-size: 2.25rem; letter-spacing: -0.02em; color: var(--foreground); font-variant-numeric: tabular-nums }

.verdict .advice {
  display: flex;
  align-items: center;
  justify-content: space-between;
  gap: 0.5rem;
  min-height: 1.9rem;
  margin-top: auto;
  font-weight: 500;
}

.pair { display: grid; grid-template-columns: 2fr 3fr; gap: 0.75rem }
.controls { flex: 1 }
.controls :is(input:not([type="checkbox"]), select) { width: 100%; min-width: 0 }
.hint { font-size: 0.825rem; color: var(--muted-foreground) }
.controls .hint { margin-top: -0.45rem }

.panel > header { display: flex; flex-wrap: wrap; align-items: center; gap: 0.25rem }
.panel > header > :first-child { margin-right: auto }

.inline-form { display: flex; flex-flow: row wrap; align-items: end; gap: 0.5rem }
.inline-form label { flex: 1 1 5rem; min-width: 0 }
.inline-form button { align-self: end }
.inline-form :is(input, select) { width: 100%; min-width: 0 }
.problem { flex-basis: 100%; font-size: 0.875rem; color: var(--missed) }

.over { display: inline-flex; align-items: center; gap: 0.3rem; font-weight: 500; color: var(--missed) }

.pin { color: var(--muted-foreground) }
.pin[aria-pressed="true"] { background: var(--band); border-color: var(--band); color: var(--card) }

.trade-offs { display: flex; flex: 1; flex-direction: column; gap: 0.5rem }
.bars { position: relative; display: flex; flex: 1; min-height: 4.5rem; margin-bottom: 1.3rem }

.bars button {
  position: relative;
  flex: 1;
  width: auto;
  min-width: 0;
  height: auto;
  padding: 0;
  border-radius: 3px;
  --tone: var(--missed);
}

.bars button.met { --tone: var(--met) }
.bars[aria-busy="true"] button { --tone: var(--muted-foreground) }
.bars button:hover { background: var(--muted) }
.bar { position: absolute; inset: auto 1.5px 0; min-height: 1px; border-radius: 3px 3px 0 0; background: var(--tone); opacity: 0.3 }
.bars [aria-pressed="true"] .bar { opacity: 1 }
.count { position: absolute; inset: 100% -0.5rem auto; font-size: 0.65rem; text-align: center; color: var(--muted-foreground); pointer-events: none }
.bars [aria-pressed="true"] .count { font-weight: 700; color: var(--foreground) }
.allowed { position: absolute; inset-inline: 0; border-top: 1px dashed var(--foreground); pointer-events: none }

.occasion svg { margin-left: 0.4rem; vertical-align: -0.1em; color: var(--jump) }

@media screen {
  .values { max-height: 30rem }
}

/* On a phone, the columns up to Upper fit side by side. The grid sets these variables inline. */
@media screen and (width < 40rem) {
  .values table { --columns-width: 384 !important }
  .values :is(th, td) { padding-inline: 4px; font-size: 13px }
  .values .table-select { width: 28px }
  .values th:nth-child(2) { --width: 108px !important }
  .values th:nth-child(3) { --width: 56px !important }
  .values th:nth-child(n + 4) { --width: 76px !important }
}

/* A press focuses the grid, which would scroll all of it into view, and its row from under the pointer.
   With this margin, it counts as filling the window already. */
.values table:hover { scroll-margin-block: 100vh }

.stage > header > h1:first-child { margin-right: 0.5rem }
.stage > header > label { margin-left: auto; font-size: 0.875rem }

.test-dialog { width: min(34rem, 100% - 2rem) }
.test-dialog :is(h2, p) { margin: 0 }
.test-dialog textarea { min-height: 10rem; max-height: 35dvh; font-family: ui-monospace, monospace; font-size: 0.9rem }
.pair.name-first { grid-template-columns: 3fr 1fr }
.pair input { width: 100%; min-width: 0 }

.result-check {
  display: flex;
  flex-wrap: wrap;
  align-items: center;
  gap: 0.5rem;
  padding-top: 0.75rem;
  border-top: 1px solid var(--border);
}

.result-check label { display: flex; align-items: center; gap: 0.5rem; white-space: nowrap }
.result-check input { width: 7rem }
.result-check [role="status"] { margin-left: 0.75rem }
.for-sex { display: grid; grid-template-columns: 5rem 1fr; align-items: baseline; margin-block: 0.2rem }
.readings { display: flex; flex-wrap: wrap; gap: 0.2rem 1.5rem; margin: 0; padding: 0; list-style: none }
.readings li { display: flex; align-items: center; justify-content: space-between; gap: 0.6rem; margin: 0 }
