// The bar that shows during a supposition, with the ways out of it and Pencil the opposite.
import ./contents { Part }
import ./game
import ./pencil
import ./supposition { Ending }

pub view PencilBar() {
  // The button goes with the supposition, so the focus needs a new place.
  fn choose(ending: Ending) {
    pencil.end_supposition(ending)
    Window.focus(if game.is_solved { Part.notes.name } else { "pencil" })
  }

  fn pencil_the_opposite() {
    pencil.pencil_the_opposite()
    if not pencil.can_pencil_the_opposite { Window.focus(Part.notes.name) }
  }

  <div class="endings" role="group" aria-label="End the supposition">
    <b>"In pencil"</b>
    for ending in pencil.endings {
      <button class.primary={ending != :drop_it} on.click={choose(ending)}>{ending.label}</button>
    }
    if pencil.can_pencil_the_opposite {
      <button class="primary" on.click={pencil_the_opposite()}>"Pencil the opposite"</button>
    }
  </div>
}
