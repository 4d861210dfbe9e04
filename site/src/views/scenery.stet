// The glen behind the rig and the toss. It's in inches, with the ground at y = 0, and runs on far
// enough to fill a picture of any shape.

const pines: [(F64, F64)] = [
  (-520.0, 1.1), (-490.0, 0.8), (-370.0, 1.2), (-345.0, 0.9), (-322.0, 1.0), (-190.0, 1.1),
  (-166.0, 0.8), (-104.0, 0.7), (108.0, 0.6), (158.0, 1.0), (180.0, 0.75), (330.0, 0.9),
  (354.0, 1.2), (470.0, 0.8), (494.0, 1.1), (640.0, 1.0),
]

pub view Glen() {
  <defs>
    <linearGradient id="sky" gradientUnits="userSpaceOnUse" x1="0" y1="-330" x2="0" y2="-50">
      <stop class="sky-high" offset="0"/>
      <stop class="sky-low" offset="1"/>
    </linearGradient>
  </defs>
  <rect fill="url(#sky)" x="-1500" y="-1500" width="3000" height="1500"/>
  <Cloud x={-330.0} y={-235.0}/>
  <Cloud x={-120.0} y={-172.0}/>
  <Cloud x={112.0} y={-240.0}/>
  <Cloud x={400.0} y={-205.0}/>
  <path
    class="far-hills"
    d="M -1500 0 V -90 L -700 -150 L -560 -96 L -430 -172 l 34 18 l 30 -8 L -240 -92 L -150 -132 l 26 10 L -40 -86 L 40 -142 l 20 8 l 26 -26 L 190 -98 L 290 -150 l 30 14 L 430 -90 L 560 -160 L 720 -96 L 1500 -130 V 0 Z"
  />
  <path
    class="near-hills"
    d="M -1500 0 V -60 Q -900 -110 -600 -56 Q -460 -104 -300 -62 Q -150 -112 -10 -62 Q 120 -92 250 -54 Q 400 -106 560 -58 Q 900 -110 1500 -60 V 0 Z"
  />
  <path class="meadow" d="M -1500 0 V -26 Q -400 -44 -60 -30 T 500 -32 T 1500 -26 V 0 Z"/>
  for i, (x, size) in pines key i {
    <path
      class="pine"
      transform="translate({x} -24) scale({size})"
      d="M -1.5 0 v -5 h -11 l 7 -11 h -4 l 6.5 -11 h -3.5 l 6.5 -15 l 6.5 15 h -3.5 l 6.5 11 h -4 l 7 11 h -11 v 5 Z"
    />
  }
  <rect class="turf" x="-1500" y="-12" width="3000" height="600"/>
}

view Cloud(x: F64, y: F64) {
  <path
    class="cloud"
    transform="translate({x} {y})"
    d="M -34 0 a 8 8 0 0 1 6 -13 a 13 13 0 0 1 24 -6 a 11 11 0 0 1 20 4 a 8 8 0 0 1 12 15 Z"
  />
}
