// The dialog in which the seller's text itself is changed.
import extra/code_view
import widgets/dialog
import ./desk
import ./spacing

pub view EditDialog(on.close) {
  var draft = copy desk.current.reading.source

  fn apply() {
    desk.revise(@draft)
    on.close()
  }

  // A stray click outside mustn't throw the draft away, so this is the kind that ignores one.
  <dialog.AlertDialog class="editing" aria-labelledby="editing-title" on.close={on.close()}>
    <h2 id="editing-title">"The seller's text"</h2>
    <p>"Add a missing item or mend a slip. Your order, depths, folds and stars carry over."</p>
    <code_view.CodeField aria-label="Text" autofocus value={edit @draft}/>
    <footer class="row">
      <button class="end" on.click={on.close()}>"Cancel"</button>
      <button class="primary" disabled={spacing.trim(@draft).is_empty()} on.click={apply()}>
        "Apply"
      </button>
    </footer>
  </dialog.AlertDialog>
}
