.sky-high { stop-color: #a9d0e6 }
.sky-low { stop-color: #f8efd9 }
.cloud { opacity: 0.6; fill: white }
.far-hills { fill: #b9b1cf }
.near-hills { fill: #9c93b4 }
.meadow { fill: #8fa86f }
.pine { fill: #466b50 }
.turf { fill: #6f9450 }

@media (prefers-color-scheme: dark) {
  .sky-high { stop-color: #171d38 }
  .sky-low { stop-color: #8a5d72 }
  .cloud { fill: #4b4c72 }
  .far-hills { fill: #443c63 }
  .near-hills { fill: #342f4f }
  .meadow { fill: #2b4035 }
  .pine { fill: #18291f }
  .turf { fill: #33503a }
}
