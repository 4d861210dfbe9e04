// The page's address, which holds a friend's log as a code after its "#".
//
// This doesn't use the router, which after a reload holds the page where it was scrolled to, and so
// keeps the toss out of a short window.
import browser

pub var code = read_code()

fn read_code() -> Text { Window.address().cut('#').1 else "" }

const slashes = ascii_set("/")

// This begins with just one slash, since two would make it another site's address.
fn path() -> Text {
  given = Window.address().cut('#').0.cut('?').0
  "/{given[given.bytes.skip(0, slashes)..]}"
}

// A link that's pasted in, and Back and Forward, change the code without a reload.
task follow {
  loop {
    await Window.wait_for(["popstate", "hashchange"])
    @code = read_code()
  }
}

pub fn link_to(sent: Str) -> Text { "{window.origin}{path()}#{sent}" }

// Takes the code out of the address, so that a reload doesn't bring it back.
pub fn drop_code(can_go_back: Bool) {
  if can_go_back {
    window.history.push_state(none, "", path())
  } else {
    window.history.replace_state(none, "", path())
  }

  @code = ""
}
