// The dialog that asks for a design's new name.
import browser
import widgets/dialog
import ./library
import ./shelf { Work }

pub view RenameDialog(work: Work, on.close) {
  var typed: Text = copy work.name
  var problem: Text? = none

  fn submit() {
    is_renamed = library.rename(work.id, @typed) catch refusal {
      @problem = refusal.reason()
      return
    }

    if is_renamed { on.close() } else { @problem = "This design is no longer on the shelf." }
  }

  <dialog.Dialog aria-label="Rename a design" on.close={on.close()}>
    <form on.submit={submit()}>
      <h2>"Rename this design"</h2>
      <label>
        "Name"
        <input
          autofocus
          autocomplete="off"
          aria-invalid={@problem is not none}
          value={edit @typed}
          on.mount={element.select()}
          on.input={@problem = none}
        />
      </label>
      if @problem is some(problem) { <p class="alert danger" role="alert">{problem}</p> }
      <footer>
        <button type="button" on.click={on.close()}>"Cancel"</button>
        <button class="primary">"Rename"</button>
      </footer>
    </form>
  </dialog.Dialog>
}
