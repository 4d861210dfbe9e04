// The chart of balance against spread. Each timing draws a curve that the log must be on, and the
// twin is a dot that moves as it's loaded.
import ../caber { Peg }
import ../chart { Frame, Point }
import ../game
import ../labels { Labels, Mark, Name, Spot }
import ../loading { Slot, slot_count }

// This is kept while lead is poured, since it goes through every loading that the clue allows.
live allowed_frame = Frame.allowing(game.allowed)

pub view ChartPanel() {
  var wants_close_up = false
  live twin = chart.point_of(game.sight.twin)
  live crossing = game.sight.located.map(chart.point_of)
  live close_up_on = if @wants_close_up { @crossing } else { none }
  live is_close = @close_up_on is not none
  live frame = @allowed_frame.in_view(@twin, @close_up_on)

  // In a close-up the twin may be out of view, and then it waits at the nearest edge.
  live dot = @frame.nearest(@twin)
  live is_away = @dot != @twin
  live layout = Labels(@frame, @dot, @is_away, @crossing, game.sight.timings)

  <section class="panel chart" aria-labelledby="chart-title">
    <header>
      <h2 id="chart-title">"Balance and spread"</h2>
      <div class="segmented" role="group" aria-label="Zoom">
        <button class="small" aria-pressed={not @is_close} on.click={@wants_close_up = false}>
          "Whole"
        </button>
        <button
          class="small"
          aria-pressed={@is_close}
          disabled={@crossing is none}
          on.click={@wants_close_up = true}
        >
          "Close up"
        </button>
      </div>
    </header>
    <p class="key">
      "A timing draws a curve. A numbered trail shows where lead in that slot moves the twin."
    </p>
    <div class="axes">
      <span class="axis up">"← bunched · spread, in inches · wide →"</span>
      <svg
        class="plot"
        role="img"
        aria-label="Your twin balances {@twin.balance.to_fixed(1)} inches from its tip, with a spread of {@twin.spread.to_fixed(1)} inches"
      >
        <Grid frame={@frame}/>
        // This inner picture clips what runs off the plot.
        <svg>
          for timing in game.sight.timings {
            <Curve
              peg={timing.peg}
              time={timing.time}
              frame={@frame}
              letter={@layout.letters.get(timing.peg)}
            />
          }
          if @crossing is some(crossing) {
            <Marker point={crossing} frame={@frame}>
              <circle class="crossing" r={Mark.ring.radius}/>
            </Marker>
          }
          <g class="trails">
            for slot in 0..slot_count if not game.sight.has_drilled(slot) {
              <Trail slot={slot} frame={@frame}/>
            }
          </g>
        </svg>
        if @layout.log is some(spot) {
          <Label spot={spot}><text class="crossing-name" dy="4">{Name.log.words}</text></Label>
        }
        <TwinDot point={@dot} frame={@frame} is_away={@is_away} name={@layout.twin}/>
      </svg>
      <span class="axis across">"← tip · balance point, in inches · butt →"</span>
    </div>
  </section>
}

view Grid(frame: Frame) {
  <rect class="paper" width="100%" height="100%" rx="4"/>
  for i, mark in chart.ticks(frame.low.balance, frame.high.balance) key i {
    x = frame.x(mark)
    <line class="grid" x1="{x}%" x2="{x}%" y2="100%"/>
    <text class="tick bottom" x="{x}%" y="100%" dy="14">"{mark}"</text>
  }
  for i, mark in chart.ticks(frame.low.spread, frame.high.spread) key i {
    y = frame.y(mark)
    <line class="grid" y1="{y}%" y2="{y}%" x2="100%"/>
    <text class="tick left" x="-5" y="{y}%" dy="4">"{mark}"</text>
  }
}

// The plot takes any shape, so lines are stretched to fit it, and markers are only moved.
view Line(points: List<Point>, frame: Frame) {
  live corners =
    points.map(point => "{frame.x(point.balance).to_fixed(2)},{frame.y(point.spread).to_fixed(2)}")

  <svg viewBox="0 0 100 100" preserveAspectRatio="none">
    <polyline points={@corners.join(" ")}/>
  </svg>
}

view Marker(point: Point, frame: Frame, children: view()) {
  <svg
    class="marker"
    x="{frame.x(point.balance).to_fixed(2)}%"
    y="{frame.y(point.spread).to_fixed(2)}%"
  >
    children()
  </svg>
}

view Label(spot: Spot, children: view()) {
  <svg class="label" x="{spot.x.to_fixed(2)}%" y="{spot.y.to_fixed(2)}%">
    <g transform="translate({spot.shift} {spot.drop})">children()</g>
  </svg>
}

view Curve(peg: Peg, time: Int, frame: Frame, letter: Spot?) {
  <g class="curve peg-{peg.name}">
    <Line points={chart.curve(peg, time, frame)} frame={frame}/>
    if letter is some(spot) {
      <Label spot={spot}><circle r={Mark.letter.radius}/><text dy="4">{peg.letter}</text></Label>
    }
  </g>
}

// A trail has a bead for each pound, and the slot's number on the last bead that's in view.
view Trail(slot: Slot, frame: Frame) {
  live points = chart.trail(game.sight.twin, slot)
  live has_enough_plugs = loading.plug_count(game.sight.twin) >= game.sight.clue.plugs
  live beads = @points.filter(point => frame.shows(point))

  <g
    class="trail"
    class.pointed={game.pointed_slot == slot}
    class.plugged={game.sight.twin[slot] > 0}
    class.spare={@has_enough_plugs}
  >
    <Line points={@points} frame={frame}/>
    for i, point in @beads key i {
      <Marker point={point} frame={frame}>
        if i + 1 < @beads.size {
          <circle class="bead" r="2"/>
        } else {
          <circle class="tag" r="8"/><text dy="4">"{slot + 1}"</text>
        }
      </Marker>
    }
  </g>
}

view TwinDot(point: Point, frame: Frame, is_away: Bool, name: Spot) {
  <g class="twin-dot" class.away={is_away}>
    <Marker point={point} frame={frame}><circle r={Mark.dot.radius}/></Marker>
    <Label spot={name}><text dy="4">{labels.twin_name(is_away).words}</text></Label>
  </g>
}
