// The dialog in which the seller's text itself is changed.
import extra/code_view
import widgets/dialog
import ./desk
import ./saving
import ./spacing

pub view EditDialog(on.close) {
  var draft: Text = saving.edited else desk.current.reading.source
  live has_changes = @draft != desk.current.reading.source

  task keep_draft {
    restart on @draft

    saving.set_edited(@draft)
  }

  fn close() {
    saving.set_edited(none)
    on.close()
  }

  fn apply() {
    desk.revise(@draft)
    close()
  }

  // Only Cancel throws changes away. This kind of dialog ignores a click outside, and Escape is
  // also the key that lets Tab leave the field.
  <dialog.AlertDialog
    class="editing"
    aria-labelledby="editing-title"
    on.close={if not @has_changes { close() }}
  >
    <h2 id="editing-title">"The seller's text"</h2>
    <p>"Add a missing item or mend a slip. Your order, depths, folds, stars and cut carry over."</p>
    <code_view.CodeField aria-label="Text" autofocus value={edit @draft}/>
    <footer class="row">
      <small>"Escape and then Tab leaves the text."</small>
      <button class="end" on.click={close()}>"Cancel"</button>
      <button class="primary" disabled={spacing.trim(@draft).is_empty()} on.click={apply()}>
        "Apply"
      </button>
    </footer>
  </dialog.AlertDialog>
}
