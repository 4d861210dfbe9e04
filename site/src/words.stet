// How the page puts figures into words.

pub fn seconds(milliseconds: Size) -> Text {
  "{milliseconds / 1000}.{(milliseconds % 1000).zero_pad(3)} s"
}

expect seconds(10_045) == "10.045 s" and seconds(0) == "0.000 s"
