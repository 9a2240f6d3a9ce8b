// A page that recovers the outline of a pasted product description, and folds it to suit a phone.
import icons { Icon }
import widgets/shortcuts
import widgets/toasts
import widgets/tooltips
import ./desk
import ./editing { EditDialog }
import ./saving
import ./start { Start }
import ./workspace { Workspace }

type Travel = undo | redo

const page_keys: List<shortcuts.Command<Travel>> = [
  shortcuts.Command { id: Travel.undo, label: "Undo", keys: "mod+z" },
  shortcuts.Command { id: Travel.redo, label: "Redo", keys: "mod+shift+z" },
  shortcuts.Command { id: Travel.redo, label: "Redo", keys: "mod+y" },
]

view Page() {
  var listener = shortcuts.Listener()

  fn press(key: KeyEvent) {
    travel = @listener.press(key, page_keys) else return
    match travel {
      :undo => desk.undo()
      :redo => desk.redo()
    }
  }

  <div class="app" on.keydown={press(event)}>
    <header class="bar">
      <span class="logo"><Icon name={icons.list_tree}/>"Listing Outline"</span>
      <UndoButtons/>
      if not desk.current.lines.is_empty() { <ListingButtons/> }
    </header>
    if desk.current.lines.is_empty() { <Start/> } else { <Workspace/> }
    <toasts.ToastList/>
    <tooltips.Tooltips/>
  </div>
}

view ListingButtons() {
  var is_editing = saving.edited is not none

  fn start_another() {
    desk.open("")
    toasts.show("Cleared. Undo brings the last description back.")
  }

  <button class="ghost" aria-label="Edit text" on.click={@is_editing = true}>
    <Icon name={icons.pencil}/><span class="wide-only">"Edit text"</span>
  </button>
  <button class="ghost" aria-label="New description" on.click={start_another()}>
    <Icon name={icons.file_plus}/><span class="wide-only">"New description"</span>
  </button>
  if @is_editing { <EditDialog on.close={@is_editing = false}/> }
}

view UndoButtons() {
  if not desk.can_undo and not desk.can_redo { return }
  <button
    class="ghost icon"
    aria-label="Undo"
    data-tip="Undo"
    disabled={not desk.can_undo}
    on.click={desk.undo()}
  >
    <Icon name={icons.undo_2}/>
  </button>
  <button
    class="ghost icon"
    aria-label="Redo"
    data-tip="Redo"
    disabled={not desk.can_redo}
    on.click={desk.redo()}
  >
    <Icon name={icons.redo_2}/>
  </button>
}
