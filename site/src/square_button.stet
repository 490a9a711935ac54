// One square of a chart, which shows its mark and takes the player's clicks.
import ./game
import ./grid { name_of }
import ./marking
import ./pen { Spot }
import ./symbols { Tile }
import ./wording { place }

pub view SquareButton(
  spot: Spot,
  is_target: Bool,
  is_ground: Bool,
  is_in_reach: Bool,
  is_pencil: Bool,
) {
  live look = game.overlay.look(spot.hour, spot.square)

  <button
    class="plain square"
    class.finished={game.is_solved}
    class.pencil={is_pencil}
    class.target={is_target}
    class.ground={is_ground}
    class.in-reach={is_in_reach}
    id={pen.element_id(spot)}
    tabindex={if pen.cursor == spot { 0 } else { -1 }}
    data-square={name_of(spot.square)}
    data-look={@look.name}
    aria-label="{place(spot.hour, spot.square)}, {@look.description}{if is_pencil { ", in pencil" } else { "" }}"
    on.click={pen.click(spot, event)}
    on.contextmenu.prevent={marking.toggle(spot.hour, spot.square, pen.other_tool())}
    on.pointerdown={pen.press(spot, event)}
    on.pointerenter={pen.enter(spot, event)}
    on.pointerleave={pen.leave()}
    on.focus={pen.focus(spot)}
    on.blur={pen.leave()}
    on.keydown={pen.press_key(spot, event)}
  >
    if not game.is_solved { <Tile look={@look} is_pencil={is_pencil}/> }
  </button>
}
