// The symbols that stand on a square. Each is drawn around the origin, about a square wide.
import ./sheet { Look }

pub view Boat(is_pencil: Bool = false) {
  <g class="boat" class.pencil={is_pencil}>
    <path class="sail" d="M-3 -38V8H-29Q-14 -10 -3 -38ZM4 -27Q20 -12 24 8H4Z"/>
    <path class="hull" d="M-34 14H35Q30 27 20 32H-23Q-31 26 -34 14Z"/>
  </g>
}

pub view Symbol(look: Look, is_pencil: Bool) {
  match look {
    :water | :fog => {}
    :cross => <path class="cross" d="M-21 -21Q0 -2 21 21M21 -21Q-2 0 -21 21"/>
    :boat | :stranded => <g class.stranded={look == :stranded}><Boat is_pencil={is_pencil}/></g>
    // A carried cross has an arrowhead on the side that it was carried toward.
    :no_way_in => <path class="carried" d="M-23 -11l22 22m0 -22l-22 22M13 -11l11 11l-11 11"/>
    :no_way_out => <path class="carried" d="M1 -11l22 22m0 -22l-22 22M-13 -11l-11 11l11 11"/>
    :spare => <path class="carried" d="M-11 -11l22 22m0 -22l-22 22"/>
  }
}

// A symbol by itself, for a square, a button or the key.
pub view Tile(look: Look, is_pencil: Bool = false) {
  <svg class="tile" class.pencil={is_pencil} viewBox="-50 -50 100 100" aria-hidden="true">
    <Symbol look={look} is_pencil={is_pencil}/>
  </svg>
}
