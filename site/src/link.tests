import ./clue { Clue }
import ./loading { Pounds }

// These were worked out separately. If this fails, links that have been sent would stop working.
test "a log's code stays the same" {
  sent: List<(Loading, Text)> = [
    ([0, 0, 0, 0, 0, 9, 0, 0, 0], "7051ea41056"),
    ([0, 0, 0, 0, 0, 8, 0, 0, 0], "6b634e3994c"),
    ([5, 6, 0, 0, 0, 7, 0, 0, 0], "11e44a769ba"),
    ([4, 0, 0, 0, 8, 0, 0, 0, 0], "082e0795fd5"),
    ([9, 9, 9, 0, 0, 0, 0, 0, 0], "16cf5719f3f"),
  ]

  (plugs, code) = each(sent)
  expect code_for(plugs) == code and open(code) == friend.doctor(plugs)
}

test "a code that's cut short, added to, or has one slip in it, names no loading" (
  pounds: [Pounds; 9],
) {
  code = code_for(pounds.map(it => it))
  for at in 0..code.size {
    expect plugs_in(code[..at]) is none and plugs_in(code[at + 1..]) is none
    for digit in "0123456789abcdef".chars {
      slipped = "{code[..at]}{digit}{code[at + 1..]}"
      expect slipped == code or plugs_in(slipped) is none
      expect plugs_in("{code[..at]}{digit}{code[at..]}") is none
    }
  }
}

test "odd text opens nothing" {
  expect open(each("", "top", "fffffffffff", "-7051ea4105", "7051ea410é", "7051ea41056.")) is none
}

test "a code that was made by hand opens no log that couldn't have been sent" {
  unsendable: List<Loading> = [
    loading.bare(),
    [1, 2, 3, 4, 0, 0, 0, 0, 0],
    [5, 0, 0, 0, 5, 5, 0, 0, 0],
    [2, 0, 0, 0, 2, 0, 0, 0, 8],
  ]

  plugs = each(unsendable)
  expect plugs_in(code_for(plugs)) == plugs and open(code_for(plugs)) is none
}

test "no character of a code gives away which slot a lone plug is in" {
  (slot, at) = (each(0..9), each(0..code_size))
  codes = Clue { plugs: 1 }.loadings().filter(plugs => plugs[slot] > 0).map(code_for)
  expect Set.of(codes.map(code => code[at])).size > 1
}
