// The bar that shows during a supposition, with the ways out of it.
import ./game
import ./supposition { Ending }

pub view Endings() {
  // The button goes with the supposition, so the focus needs a new place.
  fn choose(ending: Ending) {
    game.end_supposition(ending)
    Window.focus(if game.is_solved { "notes" } else { "pencil" })
  }

  <div class="endings" role="group" aria-label="End the supposition">
    <b>"In pencil"</b>
    for ending in game.endings {
      <button class.primary={ending != :drop_it} on.click={choose(ending)}>{ending.label}</button>
    }
  </div>
}
