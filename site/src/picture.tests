test "a label sits above a level line, whichever way that runs" {
  (x1, x2) = each((0.0, 300.0), (300.0, 0.0))
  expect Measure { x1, y1: -10.0, x2, y2: -10.0 }.label() == (150.0, -32.0)
}

test "a label stays inside the picture, wherever its line is" (ends: [i16; 4]) {
  [x1, y1, x2, y2] = ends.map(end => F64(end % 600)) else panic("a line has two ends")
  (x, y) = Measure { x1, y1, x2, y2 }.label()
  expect -130.0 + 62.0 <= x <= 490.0 - 62.0 and -315.0 + 22.0 <= y <= 26.0 - 22.0
}
