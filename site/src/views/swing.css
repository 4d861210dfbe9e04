.swing { display: flex; flex-direction: column; padding-bottom: 0; overflow: hidden }

/* The browser mustn't scroll to follow the scene's words as it grows, since the slots would move. */
.scene {
  overflow-anchor: none;
  flex: 1 1 0;
  min-height: 24rem;
  width: calc(100% + 2 * var(--panel-padding));
  max-width: none;
  margin-inline: calc(-1 * var(--panel-padding));
}

.pegs { position: relative; margin: 0.25rem 0 0.5rem }
.peg-price { margin: 0 0 0.5rem; color: var(--muted-foreground); font-size: 0.8125rem; text-align: center }
.pegs svg { display: block; width: 100% }

.pegs button {
  position: absolute;
  top: 50%;
  translate: -50% -50%;
  display: grid;
  place-content: center;
  width: min(2.25rem, 8.8%);
  min-width: 0;
  min-height: 0;
  height: auto;
  aspect-ratio: 1;
  padding: 0;
  border: 2px solid #44270f;
  border-radius: 50%;
  background: #fff8e8;
  color: #33200e;
  font-weight: 700;
  box-shadow: 0 2px 3px #0005;
  transition: scale 0.12s;
}

.pegs button:hover { scale: 1.12 }
.pegs button.timed { background: var(--peg-color); color: white }
.pegs button[aria-pressed="true"] { box-shadow: 0 0 0 2px var(--panel), 0 0 0 5px var(--peg-color) }

/* Until a peg has been tried, they pulse for a while to show where to begin. */
@keyframes invite { to { box-shadow: 0 0 0 0.625rem #0000 } from { box-shadow: 0 0 0 0 var(--primary) } }

@media (prefers-reduced-motion: no-preference) {
  .inviting button { animation: invite 1.6s ease-out 3 }
}

.frame { fill: none; stroke: #4c4038; stroke-width: 7; stroke-linecap: round }
.frame .thin { stroke-width: 3.5 }
.pin { fill: #f0c75e; stroke: #4a3508; stroke-width: 0.8 }
.caption { font-size: 8.5px; text-anchor: middle; fill: #10230a }

.stopwatch { color: var(--original) }
.twin-watch { color: var(--twin) }
.case { fill: var(--panel); opacity: 0.92 }
.stopped .case { stroke: currentColor; stroke-width: 1.5 }
.dial, .hand { fill: none; stroke: currentColor; stroke-width: 1.6; stroke-linecap: round }
.label { font-size: 8.5px; font-weight: 600; fill: currentColor }
.reading { font-size: 15px; font-weight: 700; font-variant-numeric: tabular-nums; fill: var(--foreground) }

@media (prefers-color-scheme: dark) {
  .frame { stroke: #1a1620 }
  .caption { fill: #d5e5d2 }
}
