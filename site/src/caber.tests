import ./loading { bare }

// Times three swings the slow way, by stepping Newton's law for a log that's made of point weights.
// Two halves of 30 lb, 55 inches to each side of its balance point, stand in for the wood.
fn stepped_milliseconds(loading: Loading, peg: Peg) -> F64 {
  var weights: List<(F64, F64)> = [(30.0, 49.0), (30.0, 159.0)]
  for slot, pounds in loading { weights.push((F64(pounds), 24.0 + 18.0 * F64(slot))) }
  pivot = F64(peg.position)
  torque = weights.sum(((pounds, at)) => pounds * 386.09 * (at - pivot)).abs()
  inertia = weights.sum(((pounds, at)) => pounds * (at - pivot) * (at - pivot))

  // Three swings are twelve falls from the release to the bottom.
  step = 0.0002
  var angle = (12.0).to_radians(), speed = 0.0, seconds = 0.0
  while angle > 0.0 {
    speed -= torque / inertia * angle.sin() * step / 2.0
    angle += speed * step
    speed -= torque / inertia * angle.sin() * step / 2.0
    seconds += step
  }

  12_000.0 * (seconds - angle / speed)
}

test "the stopwatch agrees with Newton's law, rounded down to a millisecond" (
  pounds: [loading.Pounds; 9],
  peg: Peg,
) {
  loaded: Loading = pounds.map(it => it)
  shortfall = stepped_milliseconds(loaded, peg) - F64(time(loaded, peg))
  expect -0.02 < shortfall < 1.02
}

test "a bare log's times" {
  expect Peg.all.map(peg => time(bare(), peg)) == [10862, 10092, 10600, 10482, 10088, 10441]
}

test "two logs that balance at the same point swing differently if one's weight is more spread" {
  bunched = body_of([0, 0, 0, 5, 0, 5, 0, 0, 0])
  spread = body_of([5, 0, 0, 0, 0, 0, 0, 0, 5])
  expect bunched.balance() == spread.balance()
  expect bunched.spread() < spread.spread()
  expect Peg.all.all(peg => bunched.time(peg) < spread.time(peg))
}

test "the bare wood has its own balance and spread" {
  expect body_of(bare()).balance() == 104.0 and body_of(bare()).spread() == 55.0
}
