stet 56 sha384:658c0ceddce032c2ec93ad0d6c2df790ca35b82e3f3ce2910de0543e517042ed50e513aa28f6096ac7d51be6bb79e9c1

// The sites that the page may load from or send to. It checks each address against this as it runs (stet doc NEEDS, Pages).
limits site
  may connect to self

  // Before the toss, a view learns of the hidden plugs only from `game.sight`, or by swinging the log.
  only site/src/game, site/src/season may use site/src/dealer.deal, site/src/dealer.Deal.new
  only site/src/game may use site/src/link.open
  only site/src/dealer may use site/src/deck.card, site/src/old_deal.draw
  only site/src/views/swing may use site/src/game.original_body

  // The save is written only for a move that the game has made.
  only site/src/game may use site/src/save.make_moves

ui site/
