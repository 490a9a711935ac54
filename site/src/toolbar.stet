// The clerk's tools.
import icons { Icon }
import widgets/dialog
import ./game
import ./history
import ./marking
import ./pen
import ./pencil
import ./symbols { Tile }

// Undo doesn't outlast a reload, so a slip here could cost a night's work.
action ask_to_start_over() {
  skip if running

  is_agreed = game.is_solved
    or await dialog.confirm(
      "Start this night over?",
      detail: "That rubs out your marks on all six charts.",
      accept: "Rub them out",
      decline: "Keep my marks",
      is_destructive: true,
    )
  if is_agreed { marking.start_over() }
}

pub view Toolbar() {
  <div class="toolbar">
    <div class="segmented tools" role="group" aria-label="What a click marks">
      <button aria-pressed={pen.tool == :cross} on.click={pen.choose_tool(:cross)}>
        <Tile look={:cross}/>"Cross"
      </button>
      <button aria-pressed={pen.tool == :boat} on.click={pen.choose_tool(:boat)}>
        <Tile look={:boat}/>"Boat"
      </button>
    </div>
    <button
      class="ghost arrow"
      aria-label="Undo"
      disabled={not history.can_undo}
      on.click={history.step_back()}
    >
      <Icon name={icons.undo_2}/><span class="label">"Undo"</span>
    </button>
    <button
      class="ghost arrow"
      aria-label="Redo"
      disabled={not history.can_redo}
      on.click={history.step_forward()}
    >
      <Icon name={icons.redo_2}/><span class="label">"Redo"</span>
    </button>
    <button
      class="ghost"
      aria-label="Start over"
      disabled={not game.has_marks and not game.is_in_pencil}
      on.click={ask_to_start_over()}
    >
      <Icon name={icons.eraser}/><span class="label">"Start over"</span>
    </button>
    <button
      class="end"
      id="pencil"
      aria-pressed={game.is_in_pencil}
      disabled={game.is_solved}
      on.click={pencil.begin_supposition()}
    >
      <Icon name={icons.pencil}/>"Pencil"
    </button>
    <button
      id="hint"
      disabled={game.is_solved or game.is_in_pencil}
      on.click={marking.ask_for_hint()}
    >
      <Icon name={icons.lightbulb}/>"Hint"
    </button>
  </div>
}
