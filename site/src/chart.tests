import ./loading { Pounds }

test "the curve from a log's time passes through that log, to within a millisecond" (
  pounds: [Pounds; 9],
  peg: Peg,
) {
  loaded: Loading = pounds.map(it => it)
  point = point_of(loaded)
  (reading, here) = (caber.time(loaded, peg), Frame.around([point]))
  expect curve(peg, reading - 1, here)[0].spread < point.spread
  expect curve(peg, reading + 1, here)[0].spread > point.spread
}

test "a curve stops at its peg" {
  frame = Frame {
    low: Point { balance: 0.0, spread: 0.0 },
    high: Point { balance: 192.0, spread: 90.0 },
  }

  expect curve(:c, 10_600, frame).all(point => point.balance > 69.0)
  expect curve(:d, 10_482, frame).all(point => point.balance < 141.0)
}

test "a trail varies one slot and keeps the rest" {
  points = trail([3, 0, 0, 0, 0, 0, 0, 0, 2], 0)
  expect points.size == 10
  expect points[0] == point_of([0, 0, 0, 0, 0, 0, 0, 0, 2])
  expect points[9] == point_of([9, 0, 0, 0, 0, 0, 0, 0, 2])
}

test "a frame puts the butt's side on the right, and a wider spread higher" {
  frame =
    Frame.around([Point { balance: 110.0, spread: 50.0 }, Point { balance: 90.0, spread: 60.0 }])
  expect frame.x(105.0) == 75.0 and frame.y(58.0) == 20.0
  close = frame.resized(0.5, Point { balance: 95.0, spread: 55.0 })
  expect close.x(100.0) == 100.0 and close.y(57.5) == 0.0
}

test "the whole view has a margin around the twin too, and the close-up is a quarter as wide" {
  frame =
    Frame.around([Point { balance: 100.0, spread: 50.0 }, Point { balance: 110.0, spread: 60.0 }])
  twin = Point { balance: 120.0, spread: 55.0 }
  expect frame.in_view(twin, none) == Frame {
    low: Point { balance: 98.0, spread: 49.0 },
    high: Point { balance: 122.0, spread: 61.0 },
  }

  expect frame.in_view(twin, Point { balance: 105.0, spread: 52.0 }) == Frame {
    low: Point { balance: 102.5, spread: 50.75 },
    high: Point { balance: 107.5, spread: 53.25 },
  }
}

expect ticks(91.0, 116.0) == [95.0, 100.0, 105.0, 110.0, 115.0]
expect ticks(51.2, 53.0) == [51.5, 52.0, 52.5, 53.0]
