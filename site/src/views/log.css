.wood { --bark: #8d5a2f; --edge: #44270f; --cut: #e9c48f }
.wood.twin { --bark: #5c9bc4; --edge: #1b4260; --cut: #d3e9f6 }
.bark { fill: var(--bark); stroke: var(--edge); stroke-width: 0.7; stroke-linejoin: round }
.cut { fill: var(--cut); stroke: var(--edge); stroke-width: 0.5 }
.shine { fill: white; opacity: 0.18 }
.shade { fill: var(--edge); opacity: 0.3 }
.grain { fill: none; stroke: var(--edge); stroke-width: 0.35; stroke-linecap: round; opacity: 0.5 }
.cork { fill: #d9b27a; stroke: #5a3717; stroke-width: 0.5 }
.drill-hole { fill: #1c130b; stroke: #e9c48f; stroke-width: 0.6 }
.bared-lead { fill: #b4bcc8 }
.bore { fill: #12293b; opacity: 0.55 }
.plug { fill: var(--lead); stroke: #eef1f4; stroke-width: 0.8 }
.peg-hole { fill: #1c130b }
