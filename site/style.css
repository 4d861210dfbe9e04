@import "stet/look";

@palette { color: #6a3d8f; gray: warm }

:root {
  --font-heading: "Iowan Old Style", "Palatino Linotype", Palatino, Georgia, "Liberation Serif", serif;
  --paper: #f3ecdd;
  --panel: #fffcf5;
  --original: #8a4f1c;
  --twin: #1c6699;
  --good: #1f7a3d;
  --lead: #454c57;
  --panel-padding: 1rem;
}

@media (prefers-color-scheme: dark) {
  :root {
    --paper: #17151c;
    --panel: #232029;
    --original: #e3ab72;
    --twin: #7dbfec;
    --good: #74d494;
  }
}

/* A peg has the same color on its button, in the notebook and on the chart. */
.peg-a { --peg-color: #c2372e }
.peg-b { --peg-color: #b05f00 }
.peg-c { --peg-color: #5f7d12 }
.peg-d { --peg-color: #0b8075 }
.peg-e { --peg-color: #8457cf }
.peg-f { --peg-color: #c23b88 }

html, body { background: var(--paper) }

/* A scroll bar that came and went would move the slots sideways. */
html:not(:has(:modal)) { overflow-y: scroll }

/* The band along the top is a tartan. */
.page::before {
  content: "";
  position: absolute;
  inset: 0 0 auto;
  height: 10px;
  background:
    linear-gradient(#0000 30%, #0004 30% 70%, #0000 70%),
    repeating-linear-gradient(90deg, #24493a 0 22px, #e5c158 22px 24px, #24493a 24px 46px, #1c2440 46px 58px, #5b3480 58px 84px, #f1ead8 84px 86px, #5b3480 86px 112px, #1c2440 112px 124px);
}

.page {
  --page-height: min(100dvh, 60rem);
  display: flex;
  flex-direction: column;
  gap: 0.75rem;
  max-width: 92rem;
  min-height: var(--page-height);
  margin-inline: auto;
  padding: 1.375rem 1rem 1rem;
}

.masthead { display: flex; flex-wrap: wrap; align-items: center; gap: 0.5rem 1.5rem }
.masthead h1 { margin: 0; font-size: 1.875rem; line-height: 1.1 }

.masthead [role="tablist"] { margin: 0 0 0 auto }
.stage { flex: 1; display: flex; flex-direction: column; margin: 0; padding: 0 }

/* The chart's height comes from the window alone, so the slots stay where they are. It leaves 26rem
   for the heading and the bench. A notebook that needs more room grows down beside the bench, into
   a row that otherwise has no height. */
.workshop {
  flex: 1;
  display: grid;
  grid-template:
    "brief brief brief" auto
    "swing chart notebook" max(22rem, var(--page-height) - 26rem)
    "swing bench notebook" auto
    "swing bench verdict" 1fr
    / minmax(0, 10fr) minmax(0, 13fr) minmax(20rem, 9fr);
  gap: 0.75rem;
}

/* These take up that row's gap. */
@media (width > 68rem) {
  .notebook { margin-bottom: 0.75rem }
  .verdict { margin-top: -0.75rem }
}

.swing { grid-area: swing }
.bench { grid-area: bench }
.notebook { grid-area: notebook }
.chart { grid-area: chart }
.verdict { grid-area: verdict }

.brief { grid-area: brief; display: flex; flex-wrap: wrap; align-items: baseline; justify-content: space-between; gap: 0 1rem }
.clue { margin: 0; font: 1.1875rem var(--font-heading); outline: none }
.standing { display: flex; flex-wrap: wrap; align-items: baseline; gap: 0 1rem }
.score, .total { margin: 0; color: var(--muted-foreground) }
.worth { font-size: 0.9375rem; font-weight: 700; text-align: center }

.panel {
  min-width: 0;
  padding: 0.75rem var(--panel-padding);
  border: 1px solid var(--border);
  border-radius: 0.75rem;
  background: var(--panel);
}

.panel > header {
  display: flex;
  align-items: center;
  justify-content: space-between;
  gap: 0.5rem;
  min-height: 2rem;
  margin-bottom: 0.375rem;
}

.panel > header h2 { display: flex; align-items: center; gap: 0.5rem; margin: 0; font: 700 1.25rem var(--font-heading) }

/* This is the number of a step. */
.panel > header b {
  display: grid;
  place-content: center;
  width: 1.5rem;
  height: 1.5rem;
  border-radius: 50%;
  background: var(--primary);
  color: var(--primary-foreground);
  font: 700 0.8125rem var(--font-sans);
}

@media (max-width: 68rem) {
  .workshop {
    grid-template:
      "brief brief" auto
      "swing chart" 23rem
      "swing bench" auto
      "notebook verdict" 1fr
      / minmax(0, 4fr) minmax(0, 5fr);
  }
}

/* On a phone the chart stays next to the bench, so that the dot can be watched as lead is poured. */
@media (max-width: 46rem) {
  :root { --panel-padding: 0.75rem }
  .page { padding-inline: 0.5rem }
  .masthead { gap: 0.25rem }
  .masthead h1 { flex: 1; font-size: 1.625rem }
  .masthead [role="tablist"] { order: 1; width: 100%; justify-content: space-between }
  .workshop { grid-template: "brief" "swing" "chart" 23rem "bench" "notebook" "verdict" / minmax(0, 1fr) }
}
