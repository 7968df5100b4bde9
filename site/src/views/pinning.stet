// Keeps a card that she presses where it is on the screen, while the list of layers changes.
import browser
import ../state/studio
import ../state/weaver

// The card that she has just pressed, and how far down the screen it belongs.
var pinned: browser.Element? = none
var pinned_top = 0.0

fn top_of(card: browser.Element) -> F64 { card.get_bounding_client_rect().top }

// Call this before the press changes the print. The pin comes out by itself.
pub fn pin(card: browser.Element) {
  @pinned = card
  @pinned_top = top_of(card)
}

// In a narrow window the layers are above the gallery, so a row that comes or goes would move the
// cards. A new row grows again once its path is woven. Each time, this scrolls the card back.
task keep_in_place {
  run while @pinned is not none
  restart on studio.design.layers.size, weaver.lace_version, weaver.is_complete

  await next_draw()
  if @pinned is some(card) and card.is_connected {
    window.scroll_by(top: top_of(card) - @pinned_top, behavior: :instant)
  }

  // Meanwhile she may scroll it somewhere else, or go back up to the layers.
  while not weaver.is_complete {
    @pinned_top = top_of(@pinned else break)
    if @pinned_top > F64(window.inner_height) { break }
    await Window.wait_for(["scroll"])
  }

  @pinned = none
}
