// The clerk's notebook, which says how things stand.
import ./game
import ./toolbar { Toolbar }

pub view Notes() {
  <section class="notes" aria-label="The clerk's notes">
    <Toolbar/>
    <div class="page" role="status">
      if game.remark is some(remark) {
        <p>{remark}</p>
      } else {
        <p>"Cross out a square where no boat can be, and watch the hours on either side of it."</p>
      }
    </div>
  </section>
}
