.field { flex: 1 1 0; width: 100%; min-height: min(20rem, 62vw, 100dvh); max-height: 62vw; border-radius: 0.75rem }
.original { color: var(--original); --shirt: #f4efe2; --kilt: #8e2a2a }
.twin { color: var(--twin); --shirt: #cfe4f3; --kilt: #1f4f7a }
.flash { stroke: currentColor; stroke-width: 1.2; stroke-linecap: round; opacity: 0.4 }
.shadow { stroke: black; stroke-width: 4; stroke-linecap: round; opacity: 0.14 }

.faint { opacity: 0.45 }

.parting { --ink: light-dark(#a3140c, #ffd75e) }
.parting > line { stroke: var(--ink); stroke-width: 2.5 }
.parting > circle { fill: var(--ink); stroke: var(--panel); stroke-width: 1 }

/* The picture is drawn at half size on a phone. picture.stet leaves room for a label this large. */
.parting > text {
  font-size: 30px;
  font-weight: 700;
  text-anchor: middle;
  dominant-baseline: central;
  fill: var(--ink);
  stroke: var(--panel);
  stroke-width: 0.2em;
  stroke-linejoin: round;
  paint-order: stroke;
}

@media (min-width: 46rem) and (min-height: 30rem) {
  .parting > text { font-size: 19px }
}
