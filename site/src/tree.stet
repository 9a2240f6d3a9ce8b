// The outline, a row for each line.
import icons { Icon }
import widgets/list_keys
import widgets/shortcuts
import ./checks { Problem }
import ./commands { Command }
import ./desk
import ./folding
import ./line_text { Guides, LineText }
import ./lines { Line }
import ./marks { CutRule, FoldToggle, StarToggle }
import ./wording

pub view Tree() {
  <div
    id="tree"
    class="tree"
    role="tree"
    aria-label="Outline"
    tabindex="0"
    aria-activedescendant={row_id(desk.selected_id)}
    on.keydown={press(event)}
  >
    for at, line in desk.current.lines
        if desk.shown[at] or desk.selected == some(at) row_height 32 {
      // The focus goes to the tree even from a row's button, so that the keys act on the selected
      // line.
      <div
        role="none"
        on.click={
          desk.go_to(line.id)
          Window.focus("tree")
        }
      >
        // A size chart may have a possible figure on every line, so those are left to the dock.
        for index, problem in desk.problems_of(line.id) key index {
          if problem is not :possible_figure(_) { <GapRow problem={problem} depth={line.depth}/> }
        }
        <CutRule line={line}/>
        <TreeRow at={at} line={line}/>
      </div>
    }
  </div>
}

fn row_id(line_id: Int?) -> HtmlName? { "line-{try line_id}" }

fn press(key: KeyEvent) {
  // A button in the outline keeps the keys that press it.
  if not key.target_is_self and key.key is "Enter" | " " { return }
  keys = keys_of(key) else return
  if Command.all.first_where(it => it.keys == keys) is some(command) {
    desk.run(command, desk.selected_id else return)
  } else if keys == "enter" {
    if desk.item_offer.is_empty() { desk.accept_offer(true) } else { desk.accept_item_offer() }
  } else if keys == "escape" {
    if desk.item_offer.is_empty() { desk.decline_offer() } else { desk.close_item_offer() }
  } else {
    step(list_keys.move_for(key.key, :column) else return)
  }

  key.prevent_default()
}

// A keyboard that's set to Korean sends "ㄷ" for E, so such a letter goes by its key's place.
fn keys_of(key: KeyEvent) -> shortcuts.Keys? {
  is_korean = key.key.char_list().any(letter => letter is 'ㄱ'..='ㅣ')
  latin = key.code.strip_prefix("Key") else return shortcuts.keys_of(key)
  shortcuts.keys_of(if is_korean { KeyEvent { ..key, key: latin.lower_ascii() } } else { key })
}

fn step(move: list_keys.Move) {
  count = desk.current.lines.size
  at = list_keys.item_after(move, desk.selected, count, :stop, at => desk.shown[at]) else return
  desk.go_to(desk.current.lines[at].id)
}

// A problem is drawn where the missing line would have been.
view GapRow(problem: Problem, depth: Int) {
  <div class="line gap">
    <Guides depth={depth}/>
    <p>
      <b>{wording.problem_title(problem)}</b>" · {wording.problem_detail(desk.current, problem)}"
      if problem is :skipped(_, :inside(id, tail)) | :buried(_, id, tail) {
        <button
          class="link"
          on.click={
            event.stop_propagation()
            desk.split(id, tail)
          }
        >
          "Split it out"
        </button>
      }
    </p>
  </div>
}

// A line that's folded away is still drawn while it's selected, so that it can be worked on.
view TreeRow(at: Size, line: Line) {
  live is_shown = desk.shown.get(at) == some(true)
  live tucked = if @is_shown { folding.count_tucked(desk.shown, at) } else { 0 }
  live is_open: Bool? = if desk.foldable.get(at) == some(true) { not line.is_folded } else { none }

  <div
    id={row_id(line.id)}
    class="line"
    class.peer={
      desk.ticked.has(line.id) or (desk.offer is some(offer) and offer.everywhere.has(line.id))
    }
    class.essential={line.is_essential}
    role="treeitem"
    aria-level={line.depth + 1}
    aria-selected={desk.selected_id == some(line.id)}
    aria-expanded={@is_open}
  >
    <span class="line-number">"{desk.current.entry(line).line_number}"</span>
    <FoldToggle line={line} is_foldable={@is_open is not none} tabindex="-1"/>
    <Guides depth={line.depth}/>
    <LineText of={desk.current} line={line} keeps_a_figure={desk.keeps_a_figure(line)}/>
    if @tucked > 0 { <span class="tucked">"+{@tucked}"</span> }
    if not @is_shown { <span class="tucked">"folded away"</span> }
    <span class="marks">
      if line.is_pinned {
        <span class="pin" role="img" aria-label="Set by hand"><Icon name={icons.pin}/></span>
      }
      <StarToggle line={line} tabindex="-1"/>
    </span>
  </div>
}
