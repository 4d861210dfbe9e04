.shirt { fill: var(--shirt); stroke: #0004; stroke-width: 0.6 }
.kilt { fill: var(--kilt) }
.tartan { fill: none; stroke: #f0d27a; stroke-width: 0.9; opacity: 0.8 }
.skin { fill: #e5b08a }
.hair { fill: #a8481c }
.arm, .thigh, .sock, .boot { fill: none; stroke: #dca47c; stroke-width: 5.5; stroke-linecap: round; stroke-linejoin: round }
.sock { stroke: #efe9da }
.boot { stroke: #2a211a; stroke-width: 4 }

.canvas { fill: #f6f0e2 }
.stripes { fill: #7a4f9c }
.rope, .posts { fill: none; stroke: #f1ead8; stroke-width: 0.8 }
.posts { stroke-width: 9; stroke-dasharray: 1.5 34 }
.coat-0 { fill: #8e3b3b }
.coat-1 { fill: #33516e }
.coat-2 { fill: #b58a35 }
.coat-3 { fill: #5b3f78 }

@keyframes cheer { to { translate: 0 -6px } }

@media (prefers-reduced-motion: no-preference) {
  .cheering .fan { animation: cheer 0.25s ease-out 12 alternate }
}

@media (prefers-color-scheme: dark) {
  .crowd { filter: brightness(0.7) }
}
