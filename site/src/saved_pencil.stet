// A night's pencil, as it's written in the logbook.
import json { Json }
import ./overlay { Step }

// The steps go under one of two names, or under neither if there are none. Steps with an opposite
// among them go under `nested_pencil`. An older page skips that name, whereas a step that it
// couldn't read would cost the night its ink and its star.
pub type SavedPencil { pencil: List<Step>? = none, nested_pencil: List<Step>? = none }
pub SavedPencil is Json

pub const blank_pencil = SavedPencil {}

pub fn SavedPencil.of(steps: [Step]) -> SavedPencil {
  claim result.steps() == steps
  claim (result == blank_pencil) == steps.is_empty()

  // An older page can read all that's under the name that it knows.
  claim every step in (result.pencil else []) { step is :guess(_, _, _) | :buoy(_) }

  if steps.is_empty() { return SavedPencil {} }
  if steps.any(step => step is :opposite(_)) {
    SavedPencil { nested_pencil: steps }
  } else {
    SavedPencil { pencil: steps }
  }
}

pub fn SavedPencil.steps(self) -> List<Step> { @pencil else @nested_pencil else [] }
