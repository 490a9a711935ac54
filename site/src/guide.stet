// The rules, and the key to the charts.
import icons { Icon }
import widgets/dialog
import widgets/shortcuts
import ./commands
import ./symbols { Tile }

pub view Guide() {
  <section class="guide" aria-labelledby="guide-title">
    <h2 id="guide-title">"What you know"</h2>
    <ul>
      <li>
        <span class="sample foggy"><Tile look={:boat}/></span>
        <p>
          <b>"Three boats"</b>
          " were inside the fog on every chart. Right-click to mark one, or choose Boat."
        </p>
      </li>
      <li>
        <span class="sample"><Icon name={icons.move}/></span>
        <p>
          "Each hour a boat "
          <b>"waited or moved one square"</b>
          ", never diagonally. No two shared a square or swapped places."
        </p>
      </li>
      <li>
        <span class="sample"><span class="lamp" aria-hidden="true">"2"</span></span>
        <p>
          "A "
          <b>"buoy"</b>
          " counts the boats in the four squares that touch it, at the hours when it shows a number. Click one to make the marks that it forces."
        </p>
      </li>
      <li>
        <span class="sample"><Tile look={:cross}/></span>
        <p><b>"Cross out"</b>" a square that had no boat. You never have to guess."</p>
      </li>
      <li>
        <span class="sample"><Tile look={:no_way_in}/></span>
        <p>
          "Your crosses are "
          <b>"carried"</b>
          " forward and backward in time, to squares with no way in or no way out."
        </p>
      </li>
      <li>
        <span class="sample"><Tile look={:cross} is_pencil={true}/></span>
        <p>
          "Stuck? Suppose in "
          <b>"Pencil"</b>
          ", then drop it or ink it. If one guess brings a warning, ink the opposite."
        </p>
      </li>
    </ul>
  </section>
}

pub view KeysButton() {
  var is_open = false

  <button class="ghost wide-only" aria-haspopup="dialog" on.click={@is_open = true}>
    <Icon name={icons.keyboard}/>"Keys"
  </button>
  if @is_open {
    <dialog.Dialog aria-label="Keys" on.close={@is_open = false}>
      <h2>"Keys"</h2>
      <p>
        "On a chart, the arrow keys move from square to square, and Page Up and Page Down from hour to hour. "
        <kbd>"X"</kbd>" crosses a square out, and "<kbd>"B"</kbd>" marks a boat. "
        "During a supposition they mark in pencil, your ink stays as it is, and Hint is off."
      </p>
      <p>
        "If several guesses bring a warning, Pencil the opposite rubs out the last and all that came after it. "
        "It pencils the opposite mark there, which isn't a guess, and the supposition goes on."
      </p>
      <shortcuts.Sheet commands={commands.all}/>
      <footer><button on.click={@is_open = false}>"Close"</button></footer>
    </dialog.Dialog>
  }
}
