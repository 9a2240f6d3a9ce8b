// The buttons that fold sections and mark them as essential, and the rule that shows the cut.
import icons { Icon }
import ./desk
import ./lines { Line }
import ./wording

pub view FoldToggle(line: Line, is_foldable: Bool, ...button) {
  if not is_foldable {
    <span class="toggle"></span>
    return
  }
  <button
    class="plain toggle fold"
    aria-label="Fold {wording.line_name(desk.current, line.id)}"
    aria-pressed={line.is_folded}
    on.click={desk.run(:fold, line.id)}
    ...
  >
    <Icon name={icons.chevron_down}/>
  </button>
}

pub view StarToggle(line: Line, ...button) {
  <button
    class="plain toggle star"
    aria-label="Mark {wording.line_name(desk.current, line.id)} essential"
    aria-pressed={line.is_essential}
    on.click={desk.run(:essential, line.id)}
    ...
  >
    <Icon name={icons.star}/>
  </button>
}

// This goes just above a line, and draws nothing unless that has the cut.
pub view CutRule(line: Line) {
  if not desk.current.has_cut(line) { return }
  <p class="cut" class.idle={desk.current.find_cut() is none}>
    <Icon name={icons.scissors}/>
    <span><b>"Cut"</b>" · {wording.cut_effect(desk.current)}"</span>
  </p>
}

pub view FoldButtons() {
  <div class="fold-buttons" role="group" aria-label="Folding">
    <button class="ghost small" on.click={desk.fold_at(0)}>"Fold all"</button>
    <button class="ghost small" on.click={desk.fold_at(1)}>"Fold level 2"</button>
    <button class="ghost small" on.click={desk.fold_at(none)}>"Open all"</button>
  </div>
}
