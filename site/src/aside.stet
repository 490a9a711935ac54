// What the player has last asked to be told. It lasts until the marks or the night change.
import ./evidence { Report }

// A remark answers a click. To doubt a report is to see a solved night's tracks without it.
pub type Aside = remark(Text) | hint | doubt(Report)

pub var current: Aside? = none

// Asking the same thing again leaves the aside as it was, so this is the only sign of it.
pub var times_asked = 0

pub fn tell(take answer: Aside) {
  @current = answer
  @times_asked += 1
}

pub fn put_away() { @current = none }
