// The people at the games. They're drawn in inches, with the ground at y = 0.
import ../toss { run_speed }

// `seconds` counts from the heave. The thrower runs up to it, and then pulls up with arms raised.
pub view Thrower(seconds: F64) {
  live slowing = (-max(seconds, 0.0) * 6.0).exp()
  live x = min(seconds, 0.0) * run_speed + (1.0 - @slowing) * run_speed / 6.0 - 14.0
  live stride = 26.0 * (seconds * 13.0).sin() * @slowing + 12.0 * (1.0 - @slowing)

  <g transform="translate({@x.to_fixed(1)} 5)">
    <Leg degrees={-@stride}/>
    <Leg degrees={@stride}/>
    <path class="shirt" d="M -8 -42 L -10 -60 Q 0 -68 10 -60 L 8 -42 Z"/>
    <path class="kilt" d="M -8 -44 H 8 L 12 -22 H -13 Z"/>
    <path class="tartan" d="M -9.5 -37 H 9 M -11.5 -29 H 10.5 M -3 -44 L -5 -22 M 3 -44 L 4.5 -22"/>
    <circle class="skin" cx="1" cy="-70" r="6"/>
    <path
      class="hair"
      d="M -5.5 -69 a 6.5 6.5 0 0 1 11.5 -5 l -6.5 1.5 l 0.5 4 l 6.5 0.5 q 0 7 -5 6 q -6 -1 -7 -7 Z"
    />
    <path
      class="arm"
      d="M 0 -59 L 4 -48 L 14 -51"
      transform="rotate({(-55.0 * (1.0 - @slowing)).to_fixed(1)} 0 -59)"
    />
  </g>
}

view Leg(degrees: F64) {
  <g transform="rotate({degrees.to_fixed(1)} 0 -36)">
    <path class="thigh" d="M 0 -30 V -14"/>
    <path class="sock" d="M 0 -14 V -3"/>
    <path class="boot" d="M -1 -1.5 H 5"/>
  </g>
}

pub view Crowd(is_cheering: Bool) {
  <g class="crowd" class.cheering={is_cheering} transform="translate(0 -20)">
    <Tent x={-250}/>
    <Tent x={60}/>
    <Tent x={420}/>
    for i in 0..96 if i % 11 < 8 {
      <g transform="translate({i * 11 - 340 + i * i % 5} {i * 7 % 3})">
        <g class="fan coat-{i * i % 7 % 4}" style.animation-delay="{i * 37 % 300}ms">
          <path d="M -4 0 V -11 a 4 4 0 0 1 8 0 V 0 Z"/>
          <circle class="skin" cy="-17.5" r="2.8"/>
        </g>
      </g>
    }
    <path class="rope" d="M -1500 -3 H 1500"/>
    <path class="posts" d="M -1500 -0.5 H 1500"/>
  </g>
}

view Tent(x: Int) {
  <g transform="translate({x} -4)">
    <path class="canvas" d="M -34 0 V -22 L 0 -46 L 34 -22 V 0 Z"/>
    <path
      class="stripes"
      d="M -22 0 V -22 L 0 -46 L -9 -22 V 0 Z M 22 0 V -22 L 0 -46 L 9 -22 V 0 Z M 0 -45 V -58 l 12 3.5 l -11 3.5 V -45 Z"
    />
  </g>
}
