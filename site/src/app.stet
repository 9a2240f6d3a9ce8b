// A page that recovers the outline of a pasted product description, and folds it to suit a phone.
import icons { Icon }
import widgets/tooltips
import ./desk
import ./start { Start }
import ./tree { Tree }

view Page() {
  <div class="app">
    <header class="bar">
      <span class="logo"><Icon name={icons.list_tree}/>"Listing Outline"</span>
    </header>
    if desk.current.lines.is_empty() { <Start/> } else { <Workspace/> }
    <tooltips.Tooltips/>
  </div>
}

view Workspace() {
  <main class="workspace">
    <section class="work"><Tree/></section>
  </main>
}
