// Words that change while lead is being poured mustn't change the layout, or the slots would move
// under the pointer.

// This takes the room of `longest`, whatever it shows.
pub view Steady(longest: Str, children: view()) {
  <span class="steady" data-longest={longest}><span>children()</span></span>
}

// A message leaves its room behind when it goes.
pub view Message(text: Text?) {
  var last_text = text

  task remember {
    restart on text

    if text is not none { @last_text = text }
  }

  if text is some(shown) {
    <p class="alert warning" role="alert">{shown}</p>
  } else if @last_text is some(gone) {
    <p class="alert gone" data-longest={gone}></p>
  }
}
