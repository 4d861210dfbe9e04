// Sends every twin of one to three plugs, opens its link, and checks that the same ones can be sent
// as ever. If one were lost, links that people already have would stop working. It takes minutes:
//
//     stet build slow/links.stet && tmp/links
import codec
import parallel
import sha256
import /site/src/clue { Clue }
import /site/src/link
import /site/src/loading { Loading }

// How many twins can be sent, and a digest of their codes in order.
table pinned(plugs: Int) -> Str {
  1    => "81 9f0d09424492176e"
  2    => "2655 cd13a2bdff482822"
  else => "25505 2c4d3f43d7279f87"
}

fn code_if_playable(twin: Loading) -> Text? {
  code = link.code_for(twin)
  opened = try link.open(code)
  if opened.hidden != twin { panic("{code} opens the wrong log") }
  code
}

fn main() -> u8 {
  var status: u8 = 0
  for plugs in 1..=3 {
    twins = Clue { plugs }.loadings()
    codes = parallel.map(twins, code_if_playable).filter_map(code => code)
    found = "{codes.size} {codec.hex(sha256.sha256(codes.join(" "))).first_bytes(16)}"
    if found == pinned(plugs) {
      Console.print("The same {codes.size} of {twins.size} twins can be sent.")
    } else {
      Console.print("With {plugs} plugs, {pinned(plugs)} has changed to {found}.")
      status = 1
    }
  }

  status
}
