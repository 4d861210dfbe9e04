// The field, where both logs are tossed in neighboring lanes.
import ../caber
import ../game
import ../picture { Measure }
import ../toss { Flight }
import ../words
import ./log
import ./people
import ./scenery

const far_lane = "translate({picture.far_lane_x} {picture.far_lane_y})"

pub view Field(
  original: Flight,
  twin: Flight,
  frame: Size,
  is_cheering: Bool,
  shows_parting: Bool,
) {
  live parted_at = if shows_parting { some(toss.widest_frame(original, twin)) } else { none }

  <svg
    class="field"
    id="field"
    viewBox="{picture.left} {picture.top} {picture.width} {picture.height}"
    preserveAspectRatio="xMidYMax meet"
    role="img"
    aria-label="The toss"
  >
    <scenery.Glen/>
    <people.Crowd is_cheering={is_cheering}/>
    <g class="lane twin" transform={far_lane}>
      <Lane flight={twin} frame={frame} parted_at={@parted_at} is_twin={true}>
        <log.OpenLog plugs={game.sight.twin} is_twin={true}/>
      </Lane>
    </g>
    <g class="lane original">
      <Lane flight={original} frame={frame} parted_at={@parted_at} is_twin={false}>
        <log.SealedLog findings={game.sight.findings}/>
      </Lane>
    </g>
    if @parted_at is some(moment) {
      <Parting
        line={Measure(original.pose_at(moment), twin.pose_at(moment))}
        inches={toss.widest_gap(original, twin)}
      />
    }
  </svg>
}

// A log that has parted from the other is also drawn faintly, where it was in that frame.
view Lane(flight: Flight, frame: Size, parted_at: Size?, is_twin: Bool, children: view()) {
  live pose = flight.pose_at(frame)
  live butt_x = @pose.point(F64(caber.length)).0

  <Strobe flight={flight} flashes={min(frame, flight.poses.size - 1) / frames_a_flash}/>
  <path class="shadow" d="M {@pose.x.to_fixed(1)} 5 H {@butt_x.to_fixed(1)}"/>
  if parted_at is some(moment) {
    <g class="faint" transform={log.placement(flight.pose_at(moment))}>
      <log.Wood is_twin={is_twin}/>
    </g>
  }
  <people.Thrower seconds={F64(frame) / toss.frames_a_second - toss.carry_seconds}/>
  <g class="caber" transform={log.placement(@pose)}>children()</g>
}

view Parting(line: Measure, inches: F64) {
  live label = line.label()

  <g class="parting">
    <line x1={line.x1} y1={line.y1} x2={line.x2} y2={line.y2}/>
    <circle cx={line.x1} cy={line.y1} r="3"/>
    <circle cx={line.x2} cy={line.y2} r="3"/>
    <text x={@label.0} y={@label.1}>{words.feet(inches)}</text>
  </g>
}

const frames_a_flash = 6

// The log leaves a faint line at each tenth of a second from the heave, as if lit by a strobe.
view Strobe(flight: Flight, flashes: Int) {
  live first = (toss.carry_seconds * toss.frames_a_second).to_int_clamped() / frames_a_flash

  for flash in @first..=flashes {
    <path
      class="flash"
      d="M 0 0 H {caber.length}"
      transform={log.placement(flight.poses[flash * frames_a_flash])}
    />
  }
}
