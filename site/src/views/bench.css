.bench { container-type: inline-size }
.bench header { flex-wrap: wrap }
.bench header .row { --gap: 0.375rem; flex-wrap: nowrap }
.bench > footer { display: flex; justify-content: end; margin: 0.125rem 0 -0.375rem }
.tally { font-size: 0.8125rem; font-variant-numeric: tabular-nums; text-align: center }

/* The log is 9% as high as it's wide, and each slot's column stands where that slot really is. */
.slots {
  --ingot: 0.8125rem;
  --log-height: 9cqw;
  --numbers: 1.25rem;
  position: relative;
  height: calc(9.5 * var(--ingot) + var(--log-height) + var(--numbers));
}

.slots svg { position: absolute; bottom: var(--numbers); width: 100%; height: var(--log-height) }

.slot {
  position: absolute;
  inset-block: 0;
  width: 9%;
  translate: -50%;
  display: grid;
  grid-template-rows: 1fr var(--log-height) var(--numbers);
  place-items: center;
}

.ingots { position: relative; align-self: start; width: 100%; border-radius: 0.375rem }
.ingots:has(:focus-visible) { outline: 2px solid var(--ring) }

.ingots i {
  display: block;
  height: var(--ingot);
  margin-inline: 12%;
  border-block: 1px solid var(--panel);
  border-radius: 4px;
  background: #ebe4d4;
}

.slot:where(:not(.locked)):hover i { background: #d9d0bb }
.slot .ingots i.poured { background: linear-gradient(#fff4, #fff0) #454c57 }

/* The slider has a step for each ingot, and one below them for an empty slot. */
.ingots input {
  position: absolute;
  inset: 0;
  width: 100%;
  min-width: 0;
  height: calc(10 * var(--ingot));
  margin: 0;
  padding: 0;
  appearance: none;
  writing-mode: vertical-lr;
  direction: rtl;
  opacity: 0;
  cursor: ns-resize;
  touch-action: none;
}

.ingots input::-webkit-slider-thumb { appearance: none; width: 2rem; height: var(--ingot); border: 0 }
.ingots input::-moz-range-thumb { width: 2rem; height: var(--ingot); border: 0 }

.hole {
  position: relative;
  display: flex;
  align-items: center;
  justify-content: center;
  gap: 0;
  width: 4.6cqw;
  height: 4.6cqw;
  min-height: 0;
  padding: 0;
  border-radius: 50%;
  background: #1b4260;
  color: #a9cde6;
  font-size: 3.3cqw;
  font-weight: 700;
  line-height: 1;
}

.hole.plugged { width: 7.8cqw; height: 7.8cqw; border: 2px solid #eef1f4; background: var(--lead); color: white; box-shadow: 0 1px 3px #0007 }
.hole small { margin-top: 0.3em; color: inherit; font-size: 0.62em; font-weight: 400 }

.slot-number, .end-name { font-size: 0.8125rem; line-height: var(--numbers) }
.slot-number { color: var(--twin); font-weight: 700 }
.end-name { position: absolute; bottom: 0; color: var(--muted-foreground) }
.tip { left: 1.5% }
.butt { right: 1.5% }

/* A drilled slot takes the log's color, since it's known to match. */
.locked .ingots { outline: 2px solid var(--original); outline-offset: -2px }
.locked .ingots i:not(.poured) { background: none }
.locked input, .locked .hole { cursor: not-allowed; touch-action: auto }
.locked .hole { background: #6f3e14; color: white; opacity: 1 }
.locked .slot-number { display: flex; align-items: center; gap: 1px; color: var(--original) }
.slot-number :global(svg) { width: 0.75rem; height: 0.75rem }

@media (max-height: 46rem) {
  .slots { --ingot: 0.625rem }
}

@media (prefers-color-scheme: dark) {
  .ingots i { background: #34303c }
  .slot:where(:not(.locked)):hover i { background: #464151 }
  .slot .ingots i.poured { background: linear-gradient(#fff4, #fff0) #97a1af }
}
