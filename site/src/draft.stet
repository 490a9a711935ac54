// All that the player has put on one night's charts. It's what Undo goes back through.
import ./overlay { Step }
import ./sheet { Sheet }

// The pencil is none except during a supposition.
pub data Draft { ink: Sheet = Sheet {}, pencil: List<Step>? = none }

pub fn Draft.is_in_pencil(self) -> Bool { @pencil is not none }

pub fn Draft.steps(self) -> List<Step> { @pencil else [] }

// A supposition is only saved if it has marks.
pub fn Draft.as_saved(self) -> Draft {
  if @steps().is_empty() { Draft { ink: @ink } } else { self }
}

// During a supposition, only Start over does this.
pub fn Draft.clears_the_ink_of(self, earlier: Draft) -> Bool {
  @ink == Sheet {} and earlier.ink != Sheet {}
}

// Returns the saved steps, changed as a tab has changed the ones that it had `seen`. They differ if
// another tab has pencilled since.
pub fn steps_with_change(saved: [Step], seen: [Step], next: [Step]) -> List<Step> {
  claim if saved == seen { result == next }

  // Marking more rubs out nothing.
  claim if seen.size <= next.size and next[..seen.size] == seen {
    result == saved + next[seen.size..]
  }

  kept = shared_start(seen, next)
  rubs_out = shared_start(seen, saved) > kept
  (if rubs_out { saved[..kept] } else { saved }) + next[kept..]
}

// Returns how many steps both lists begin with.
fn shared_start(one: [Step], other: [Step]) -> Size {
  var count = 0
  while count < min(one.size, other.size) and one[count] == other[count] { count += 1 }
  count
}
