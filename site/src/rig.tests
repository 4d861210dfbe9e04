const bare = caber.body_of([0, 0, 0, 0, 0, 0, 0, 0, 0])

fn rig_after(peg: Peg, seconds: F64) -> Rig {
  var rig = Rig()
  rig.move_to(peg, bare, bare)
  rig.advance(seconds)
  rig
}

test "a log hangs by its peg, with its balance point below the beam" {
  peg = each(Peg.all)
  pose = rig_after(peg, each(1.0, 1.3, 7.7)).pose(:twin, bare)
  (x, y) = pose.point(F64(peg.position))
  expect x.is_near(56.0, 0.001) and y.is_near(200.0, 0.001)
  expect pose.point(104.0).1 < 200.0
}

test "the stopwatch stops as the log ends its third swing" {
  // A bare log takes 10.862 s from peg A, which is 3.6207 s on screen, after a second's hoist.
  expect rig_after(:a, 0.9).stopwatch(bare) == 0
  expect rig_after(:a, 2.0).stopwatch(bare) == 3000
  expect not rig_after(:a, 4.62).has_timed(bare) and rig_after(:a, 4.63).has_timed(bare)
  expect rig_after(:a, 60.0).stopwatch(bare) == 10_862
  expect rig_after(:a, 1.0 + 3.6207 / 6.0)
    .pose(:original, bare).angle
    .to_degrees()
    .is_near(168.0, 0.01)
  expect rig_after(:a, 4.6207).pose(:original, bare).angle.to_degrees().is_near(192.0, 0.01)
}

test "logs that are moved in the middle of a hoist go on from where they are" {
  var rig = rig_after(:a, 0.4)
  before = rig.pose(:original, bare)
  rig.move_to(:f, bare, bare)
  after = rig.pose(:original, bare)
  expect (after.x - before.x).hypot(after.y - before.y) < 0.001 and after.angle == before.angle
}

test "rewinding doesn't move the original, or start its stopwatch again" {
  var rig = rig_after(:c, each(0.5, 3.0, 5.0, 600.0))
  (angle, reading) = (rig.pose(:original, bare).angle, rig.stopwatch(bare))
  rig.rewind(bare)
  expect rig.pose(:original, bare).angle.is_near(angle, 0.000001)
  expect rig.stopwatch(bare) == reading and rig.swings(bare) < 5.0
}
