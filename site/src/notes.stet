// The clerk's notebook, which says how things stand.
import ./contents { Part }
import ./explanation
import ./game
import ./hint { Hint }
import ./marking
import ./news { KeepNewsInSight }
import ./pencil
import ./pencil_bar { PencilBar }
import ./skyline { Skyline }
import ./toolbar { Toolbar }
import ./verdict { Alibi, Verdict }
import ./wording { finding_text, guess_text, place, trouble_text, what_was_lost }

pub view Notes() {
  (cleared, empty) = game.overlay.inked.progress()

  <section
    class="notes"
    class.solved={game.is_solved}
    class.in-pencil={game.is_in_pencil}
    aria-label="The clerk's notes"
  >
    <KeepNewsInSight/>
    <Toolbar/>
    if game.is_in_pencil { <PencilBar/> }
    <div class="pad">
      // A long list of guesses may scroll, so the keyboard has to reach it.
      <div
        class="page"
        id={Part.notes}
        role="status"
        tabindex={if game.is_in_pencil { 0 } else { -1 }}
      >
        <Words/>
      </div>
      <div class="town"><Skyline mist={max(1.0 - F64(cleared) / F64(empty), 0.0)}/></div>
    </div>
  </section>
}

view Words() {
  if contents.damage is some(salvaged) {
    <p class="alarm" id={Part.damage}>{what_was_lost(salvaged)}</p>
  }
  match contents.topic {
    :other_tracks(report) => <Alibi report={report}/>
    :verdict => <Verdict/>
    :supposition => <Supposing/>
    :hint(advice) => <Advice advice={advice}/>
    :warning(trouble) => <Warning>
      "{trouble_text(trouble)} Undo a mark, or click one to rub it out."
    </Warning>
    :remark_alone => {}
    :progress => <h2>"The search so far"</h2><Progress/>
    :where_to_begin => <WhereToBegin/>
  }
  if contents.remark is some(remark) { <p id={Part.remark}>{remark}</p> }

  // The list can be long, so it comes after the remark.
  if contents.topic == :supposition { <Guesses/> }
}

view WhereToBegin() {
  <h2>"Where to begin"</h2>
  <p>
    "Click a foggy square to cross it out, and watch the hours on either side. "
    "A buoy that counted 0, or one with hardly any fog beside it, is a good place to start."
  </p>
}

view Warning(children: view(), heading: Str = "That can't be right") {
  <div class="trouble" id={Part.lead}>
    <h2 class="alarm" class.optional={pencil.can_pencil_the_opposite}>{heading}</h2>
    <p>children()</p>
  </div>
}

view Supposing() {
  if game.warning is some(trouble) {
    <Warning>{trouble_text(trouble)}</Warning>
  } else {
    <h2>"Suppose"</h2>
  }
  match contents.finding {
    some(finding) if finding.is_conclusive() => <p><strong>{finding_text(finding)}</strong></p>
    some(finding) => <p>{finding_text(finding)}</p>
    none => {}
  }
}

// Lists the guesses, and then says what else can be done or how far the ink has got.
view Guesses() {
  if not game.overlay.guesses.is_empty() {
    <div class="guesses">
      <span id="guesses-title">
        {if game.overlay.guesses.size == 1 { "Your guess:" } else { "Your guesses:" }}
      </span>
      <ol aria-labelledby="guesses-title">
        for at, guess in game.overlay.guesses key at { <li>{guess_text(guess)}</li> }
      </ol>
    </div>
  }
  if pencil.can_pencil_the_opposite { <p>"You can also rub one out, or drop them all."</p> }
  if game.warning is none { <Progress/> }
}

// This counts only what the ink has ruled out.
view Progress() {
  (cleared, empty) = game.overlay.inked.progress()

  <p>
    "{cleared} of the {empty} empty squares of fog are ruled out{if game.is_in_pencil { " in ink" } else { "" }}."
  </p>
  <progress aria-label="Fog ruled out" value={cleared} max={empty}></progress>
}

view Advice(advice: Hint) {
  fn take_it() {
    marking.take_hint()
    Window.focus(if game.is_solved { Part.notes.name } else { "hint" })
  }

  match advice {
    :mistake(hour, square) => {
      <Warning heading="A slip of the pen">"Your mark on {place(hour, square)} is wrong."</Warning>
      <button class="primary" on.click={take_it()}>"Rub it out"</button>
    }
    :step(found) => {
      <div class="details" id={Part.details}>
        for at, reason in explanation.reasons(found, game.survey.board) key at {
          <p id={if at == 0 { Part.lead }}>
            {reason}
          </p>
        }
      </div>
      <div class="upshot">
        <p><strong>{explanation.conclusion(found)}</strong></p>
        <button class="primary" on.click={take_it()}>"Mark it"</button>
      </div>
    }
  }
}
