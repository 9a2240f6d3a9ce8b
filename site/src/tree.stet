// The outline, a row for each line.
import icons { Icon }
import widgets/list_keys
import widgets/shortcuts
import ./checks { Problem }
import ./commands { Command }
import ./desk
import ./line_text { Guides, LineText }
import ./lines { Line }
import ./wording

pub view Tree() {
  <div
    id="tree"
    class="tree"
    role="tree"
    aria-label="Outline"
    tabindex="0"
    aria-activedescendant={row_id(desk.selected_id)}
    on.keydown={press(event)}
  >
    for line in desk.current.lines row_height 32 {
      <div role="none">
        for index, finding in desk.findings.filter(it => it.id == line.id) key index {
          <GapRow problem={finding.problem} depth={line.depth}/>
        }
        <TreeRow line={line}/>
      </div>
    }
  </div>
}

fn row_id(line_id: Int?) -> HtmlName? { "line-{try line_id}" }

fn press(key: KeyEvent) {
  keys = shortcuts.keys_of(key) else return
  if Command.all.first_where(it => it.keys == keys) is some(command) {
    desk.run(command, desk.selected_id else return)
  } else if keys == "enter" {
    desk.accept_offer(true)
  } else if keys == "escape" {
    desk.decline_offer()
  } else {
    step(list_keys.move_for(key.key, :column) else return)
  }

  key.prevent_default()
}

fn step(move: list_keys.Move) {
  count = desk.current.lines.size
  at = list_keys.item_after(move, desk.selected, count, :stop, at => desk.shown[at]) else return
  desk.go_to(desk.current.lines[at].id)
}

// A problem is drawn where the missing line would have been.
view GapRow(problem: Problem, depth: Int) {
  <div class="line gap">
    <Guides depth={depth}/>
    <p>
      <b>{wording.problem_title(problem)}</b>" · {wording.problem_detail(desk.current, problem)}"
    </p>
  </div>
}

view TreeRow(line: Line) {
  <div
    id={row_id(line.id)}
    class="line"
    class.peer={desk.offer is some(offer) and offer.everywhere.has(line.id)}
    role="treeitem"
    aria-level={line.depth + 1}
    aria-selected={desk.selected_id == some(line.id)}
    on.pointerdown={desk.select(line.id)}
  >
    <span class="line-number">"{desk.current.entry(line).line_number}"</span>
    <Guides depth={line.depth}/>
    <LineText of={desk.current} line={line}/>
    if line.is_pinned {
      <span class="pin" role="img" aria-label="Set by hand"><Icon name={icons.pin}/></span>
    }
  </div>
}
