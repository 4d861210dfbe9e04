.sky-high { stop-color: light-dark(#a9d0e6, #171d38) }
.sky-low { stop-color: light-dark(#f8efd9, #8a5d72) }
.cloud { opacity: 0.6; fill: light-dark(white, #4b4c72) }
.far-hills { fill: light-dark(#b9b1cf, #443c63) }
.near-hills { fill: light-dark(#9c93b4, #342f4f) }
.meadow { fill: light-dark(#8fa86f, #2b4035) }
.pine { fill: light-dark(#466b50, #18291f) }
.turf { fill: light-dark(#6f9450, #33503a) }
