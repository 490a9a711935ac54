// The clerk's notebook, which says how things stand.
import ./game
import ./toolbar { Toolbar }
import ./wording { trouble_text }

pub view Notes() {
  <section class="notes" aria-label="The clerk's notes">
    <Toolbar/>
    <div class="page" role="status">
      if game.remark is some(remark) {
        <p>{remark}</p>
      } else if game.first_trouble is some(trouble) {
        <h2 class="alarm">"That can't be right"</h2>
        <p>"{trouble_text(trouble)} Undo a mark, or click one to rub it out."</p>
      } else {
        <p>"Cross out a square where no boat can be, and watch the hours on either side of it."</p>
      }
    </div>
  </section>
}
