// The field, where both logs are tossed in neighboring lanes.
import ../caber
import ../game
import ../toss { Flight }
import ./log
import ./people
import ./scenery

// The twin's lane is further from the viewer.
const far_lane = "translate(20 -9)"

pub view Field(original: Flight, twin: Flight, frame: Size, is_cheering: Bool) {
  <svg
    class="field"
    id="field"
    viewBox="-130 -315 620 341"
    preserveAspectRatio="xMidYMax meet"
    role="img"
    aria-label="The toss"
  >
    <scenery.Glen/>
    <people.Crowd is_cheering={is_cheering}/>
    <g class="lane twin" transform={far_lane}>
      <Lane flight={twin} frame={frame}><log.OpenLog plugs={game.sight.twin} is_twin={true}/></Lane>
    </g>
    <g class="lane original">
      <Lane flight={original} frame={frame}><log.SealedLog/></Lane>
    </g>
  </svg>
}

view Lane(flight: Flight, frame: Size, children: view()) {
  live pose = flight.pose_at(frame)
  live butt_x = @pose.point(F64(caber.length)).0

  <Strobe flight={flight} flashes={min(frame, flight.poses.size - 1) / frames_a_flash}/>
  <path class="shadow" d="M {@pose.x.to_fixed(1)} 5 H {@butt_x.to_fixed(1)}"/>
  <people.Thrower seconds={F64(frame) / toss.frames_a_second - toss.carry_seconds}/>
  <g class="caber" transform={log.placement(@pose)}>children()</g>
}

const frames_a_flash = 6

// The log leaves a faint line at each tenth of a second from the heave, as if lit by a strobe.
view Strobe(flight: Flight, flashes: Int) {
  live first = (toss.carry_seconds * toss.frames_a_second).to_int_clamped() / frames_a_flash

  for flash in @first..=flashes {
    <path
      class="flash"
      d="M 0 0 H {caber.length}"
      transform={log.placement(flight.poses[flash * frames_a_flash])}
    />
  }
}
