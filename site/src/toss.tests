import ./helpers { heaviest_clues }
import ./loading { Loading, Pounds }

fn body_with(pounds: [Pounds; 9]) -> Body {
  loaded: Loading = pounds.map(it => it)
  caber.body_of(loaded)
}

test "any log's own heave turns it, after it has landed short of upright" (pounds: [Pounds; 9]) {
  body = body_with(pounds)
  landed = landing(body, perfect_heave(body))
  expect pi / 2.0 < landed.angle < pi
  expect creep_squared(body, landed).sqrt().is_near(0.05, 0.0001)
  expect flight(body, perfect_heave(body)).ending == :turned
}

test "under any log's heave, a twin never jumps or sinks into the ground, and ends lying flat" (
  thrown_for: [Pounds; 9],
  twin: [Pounds; 9],
) {
  poses = flight(body_with(twin), perfect_heave(body_with(thrown_for))).poses
  for i in 1..poses.size {
    (before, pose) = (poses[i - 1], poses[i])
    (_, butt_height) = pose.point(length)
    expect pose.y > -0.001 and butt_height > -0.001
    expect (pose.x - before.x).hypot(pose.y - before.y) < 20.0
  }

  expect poses[poses.size - 1].y.abs() < 0.001
}

test "a twin that's far too light spins past its butt and lands on its tip" {
  heave = perfect_heave(caber.body_of([0, 5, 9, 7, 0, 0, 0, 0, 0]))
  tumble = flight(caber.body_of(loading.bare()), heave)
  expect tumble.ending == :overspun
  expect tumble.poses.all(pose => pose.y > -0.001)
}

// The page says that a twin which lands on its tip has spun too far, so none may spin too little.
test "under its clue's softest heave, every twin gets past level before it lands" {
  twins = each(heaviest_clues()).loadings().map(caber.body_of)
  softest = twins.map(perfect_heave).min() else panic("a clue allows some loading")
  expect twins.all(twin => landing(twin, softest).angle > pi / 2.0)
}

test "a little less heave and the log falls back, and a little more and it's over sooner" {
  body = caber.body_of([0, 0, 0, 0, 0, 5, 4, 0, 0])
  heave = perfect_heave(body)
  harder = flight(body, heave * 1.005)
  expect flight(body, heave * 0.995).ending == :fell_back
  expect harder.ending == :turned and harder.poses.size < flight(body, heave).poses.size - 30
}

test "in the air, the balance point falls freely" {
  body = caber.body_of([9, 0, 0, 0, 0, 0, 0, 2, 0])
  poses = flight(body, perfect_heave(body)).poses
  heights = [100, 110, 120].map(frame => poses[frame].point(body.balance()).1)
  expect ((heights[0] - 2.0 * heights[1] + heights[2]) * 36.0).is_near(-386.09, 0.001)
}

// The angular momentum about a spot on the ground, worked out from point weights and two poses.
fn momentum_about(
  spot: F64,
  weights: [(F64, F64)],
  before: Pose,
  after: Pose,
  seconds: F64,
) -> F64 {
  weights.sum(((pounds, along)) => {
    ((x, y), (next_x, next_y)) = (before.point(along), after.point(along))
    pounds * (y * (next_x - x) - (x - spot) * (next_y - y)) / seconds
  })
}

test "landing keeps the log's angular momentum about the spot where it lands" {
  weights = [(30.0, 49.0), (30.0, 159.0), (9.0, 24.0), (2.0, 150.0)]
  body = caber.body_of([9, 0, 0, 0, 0, 0, 0, 2, 0])
  (heave, instant) = (perfect_heave(body), 0.000001)
  landed = landing(body, heave)
  touching = flying(body, heave, landed.seconds)
  (spot, _) = touching.point(length)
  pivoted = Pose.holding(length, spot, 0.0, landed.angle + landed.spin * instant)
  arriving =
    momentum_about(spot, weights, flying(body, heave, landed.seconds - instant), touching, instant)
  leaving = momentum_about(spot, weights, touching, pivoted, instant)
  expect (leaving / arriving).is_near(1.0, 0.001)
}

test "the widest gap counts the frames after one log has come to rest" {
  still = Flight { poses: [Pose { x: 0.0, y: 0.0, angle: 0.0 }], ending: :turned }
  moving = Flight {
    poses: [0.0, 4.0, 1.0].map(y => Pose { x: 3.0, y, angle: 0.0 }),
    ending: :turned,
  }

  expect widest_gap(still, moving) == 5.0 and widest_gap(moving, moving) == 0.0
}

test "of the frames that tie for the widest gap, the first is taken" (heights: List<u8>) {
  ys = [0] + heights.map(height => Int(height) % 4)
  still = Flight { poses: [Pose { x: 0.0, y: 0.0, angle: 0.0 }], ending: :turned }
  moving = Flight { poses: ys.map(y => Pose { x: 0.0, y: F64(y), angle: 0.0 }), ending: :turned }
  first = ys.find_where(y => y == ys.max())
  expect widest_frame(still, moving) == first and widest_frame(moving, still) == first
}
