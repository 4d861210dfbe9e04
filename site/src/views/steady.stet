// Words that change while lead is being poured mustn't change the layout, or the slots would move
// under the pointer.

// This takes the room of `longest`, whatever it shows.
pub view Steady(longest: Str, children: view()) {
  <span class="steady" data-longest={longest}><span>children()</span></span>
}
