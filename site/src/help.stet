// The sheet that explains the page.
import widgets/dialog
import widgets/shortcuts
import ./keys

pub view Help(on.close) {
  <dialog.Dialog class="help" aria-label="How it works" on.close={on.close()}>
    <h2 tabindex="-1" autofocus>"How it works"</h2>
    <p>
      "Each umbrella is a round mirror that swaps its inside and outside. A mark beside the rim "
      "lands just inside it, and a distant one lands near the center. The umbrellas reflect each "
      "other's reflections too, and those gather into lace."
    </p>
    <ul>
      <li>"Slide two rims together until they snap, and a chain of curls runs between them."</li>
      <li>"Draw from one rim to another, and the copies join up."</li>
      <li>"Draw under an umbrella, and it throws the ink out, stretched thin."</li>
      <li>"Scroll or pinch to zoom in. There's more lace inside the lace."</li>
      <li class="wide-only">"To draw with keys, press D, steer with the arrows, and press D."</li>
    </ul>
    <shortcuts.Sheet class="wide-only" commands={keys.commands}/>
    <footer><button class="primary" on.click={on.close()}>"Back to the square"</button></footer>
  </dialog.Dialog>
}
