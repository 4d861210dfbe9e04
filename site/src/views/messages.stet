// The messages at the top of the page, about a link that can't be played and a save that can't be
// read.
import ../game
import ../words

live about_link: Text? = if game.is_link_unplayable { words.unplayable_link } else { none }
live about_save = game.unread_save_message.map(words.unread_save)

// A page that's scrolled may have its messages above the window.
pub fn bring_into_view() {
  if @about_link is not none or @about_save is not none { Window.scroll("html", 0, 0) }
}

pub view Messages() {
  <Message text={@about_link}/>
  <Message text={@about_save}/>
}

// A message leaves its room behind when it goes, or the slots would move under the pointer. The
// style sheet fills that room from an attribute, so that the words themselves are off the page.
view Message(text: Text?) {
  var last_text = text

  task remember {
    restart on text

    if text is not none { @last_text = text }
  }

  if text is some(shown) {
    <p class="alert warning" role="alert">{shown}</p>
  } else if @last_text is some(gone) {
    <p class="alert gone" data-last-text={gone}></p>
  }
}
