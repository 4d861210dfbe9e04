// The bench's way to send the twin to a friend, as a log to solve.
import browser
import icons { Icon }
import widgets/dialog
import ../address
import ../clue { Clue }
import ../friend { Refusal }
import ../game
import ../link
import ../loading { Loading }
import ../words

type Offer = ready(url: Text, clue: Clue) | refused(Refusal)

// Checking a twin takes a search, so it waits until the player asks.
fn offer_for(twin: Loading) -> Offer {
  sent = friend.doctor(twin) catch why { return :refused(why) }
  :ready(address.link_to(link.code_for(twin)), sent.clue)
}

pub view SendButton() {
  var offer: Offer? = none

  <button class="ghost small" on.click={@offer = offer_for(game.sight.twin)}>
    <Icon name={icons.send}/>"Send to a friend"
  </button>
  if @offer is some(offer) {
    <dialog.Dialog
      class="send"
      aria-labelledby="send-title"
      aria-describedby="send-detail"
      on.close={@offer = none}
    >
      match offer {
        :ready(url, clue) => <Link url={url} clue={clue} on.close={@offer = none}/>
        :refused(why) => {
          <h2 id="send-title">"This twin can't be sent"</h2>
          <p id="send-detail">{words.refusal(why)}</p>
          <footer>
            <button class="primary" autofocus on.click={@offer = none}>"Close"</button>
          </footer>
        }
      }
    </dialog.Dialog>
  }
}

view Link(url: Str, clue: Clue, on.close) {
  var notice = ""

  fn copy_link() {
    if await Clipboard.write(url) {
      @notice = "Copied."
    } else {
      @notice = "This browser wouldn't copy the link, so copy it from the box."
      Window.focus("link")
    }
  }

  <h2 id="send-title">"Dare a friend to find your lead"</h2>
  <p id="send-detail">
    "This link opens a log with your twin's plugs. Your friend's clue is: “{words.clue_text(clue)}”"
  </p>
  <input
    id="link"
    aria-label="Link"
    readonly
    value={url}
    on.mount={element.on_focus(_ => element.select())}
  />
  <p class="notice" role="status">{@notice}</p>
  <footer>
    <button on.click={on.close()}>"Close"</button>
    <button class="primary" autofocus on.click={await copy_link()}>"Copy link"</button>
  </footer>
}
