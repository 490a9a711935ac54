// The supposition that's under way: what it has come to, and the commands that begin and end it.
import ./aside
import ./draft { Draft }
import ./game
import ./history
import ./supposition { Ending, finding_of, ink_after }

pub live endings = Ending.all.filter(ending => ink_after(ending, game.overlay) is not none)
pub live finding = finding_of(game.overlay)
pub live can_pencil_the_opposite = @finding is :something_is_wrong(_)

pub fn begin_supposition() {
  if game.is_in_pencil {
    aside.tell(:remark("You're in pencil already. Drop it takes you back to ink."))
  } else if not game.is_solved {
    history.take_step(Draft { ink: game.ink, pencil: some([]) })
  }
}

// Does nothing unless it's offered.
pub fn pencil_the_opposite() {
  :something_is_wrong(last) = @finding else return
  history.mark_chart(last.hour, Draft { ink: game.ink, pencil: game.overlay.steps_with_opposite() })
}

// Does nothing unless that ending is offered.
pub fn end_supposition(ending: Ending) {
  if not game.is_in_pencil { return }
  next = Draft { ink: ink_after(ending, game.overlay) else return }
  if ending == :ink_the_opposite {
    history.mark_chart(game.overlay.guesses[0].hour, next)
  } else {
    history.take_step(next)
  }
}
