// The description that's being worked on. Views read it here, and change it through these
// functions.
import extra/undo
import widgets/toasts
import ./checks { Problem }
import ./commands { Command }
import ./folding
import ./items
import ./lines { Line }
import ./losses
import ./nesting { Depth }
import ./outline { Outline }
import ./peers
import ./phone
import ./revising
import ./saving
import ./settings
import ./wording

const max_undo_steps = 200
const context_pixels = 100.0

pub table Stage | title: Str {
  outline       | "Correct"
  arrange       | "Arrange"
  copying       | "Copy"
}

pub var stage = Stage.outline

pub var current: Outline = saving.load()
var history = undo.History<Outline>.new(max_steps: max_undo_steps)

// This is a line's id, which stays the same when the line moves.
pub var selected_id: Int? = none

// This is the line and the depth of the last offer that the editor turned down, until her
// next correction.
var declined: (Int?, Depth)? = none

// This is the line that the editor has just made an item, until she answers its offer. `left_out`
// has the ids that she has unticked there.
var offering_id: Int? = none
pub var left_out = Set<Size>()

pub live selected: Size? = if @selected_id is some(id) { @current.position_of(id) } else { none }
pub live shown = folding.find_shown(@current.lines)
pub live foldable = folding.find_foldable(@current.lines)
pub live findings = checks.find(@current)
pub live item_offer: List<Line> = find_item_offer()
pub live ticked: Set<Size> = Set.of(@item_offer.map(line => line.id)).difference(@left_out)
pub live offer: peers.Offer? = find_offer()
pub live layout = phone.lay_out(@current, settings.scheme, settings.device)

// This is the layout before any correction, move, fold or cut, to compare with.
live source = @current.reading.source
pub live pasted_layout = phone.lay_out(outline.read(@source), settings.scheme, settings.device)

pub live can_undo = @history.can_undo()
pub live can_redo = @history.can_redo()

fn find_item_offer() -> List<Line> {
  if @offering_id != @selected_id { return [] }
  items.offer_for(@current, @current.lines[@selected else return []])
}

// There's one offer at a time, so that Enter accepts only what's in view.
fn find_offer() -> peers.Offer? {
  if not @item_offer.is_empty() { return none }
  found = try peers.offer_for(@current, try @selected)
  if @declined == some((@selected_id, found.depth)) { none } else { found }
}

pub fn problems_of(id: Int) -> List<Problem> {
  @findings.filter(finding => finding.id == id).map(finding => finding.problem)
}

// A number that's listed as an old one mustn't also be vouched for as a figure.
pub fn keeps_a_figure(line: Line) -> Bool {
  @current.entry(line).has_kept_figure()
    and not problems_of(line.id).any(it => it is :old_number(_))
}

// Makes one step that Undo can take back.
fn change(make_change: pure fn(edit Outline)) {
  before = copy @current
  @history.change(edit @current, make_change)
  saving.save(before, @current)
}

pub fn open(source: Str) {
  change(it => it = outline.read(source))
  @stage = :outline
  forget_selection()
}

pub fn undo() { travel(is_back: true) }

pub fn redo() { travel(is_back: false) }

fn travel(is_back: Bool) {
  before = copy @current
  if is_back { @history.undo(edit @current) } else { @history.redo(edit @current) }
  saving.save(before, @current)
  if @source != before.reading.source { forget_selection() }
}

// An id means nothing once the text is another one.
fn forget_selection() { (@selected_id, @declined, @offering_id) = (none, none, none) }

// Selects a line that may be out of sight.
pub fn go_to(id: Int) {
  @selected_id = id
  Window.reveal_row("tree", "{id}")
}

pub fn accept_offer(is_everywhere: Bool) {
  accepted = copy @offer else return
  ids = if is_everywhere { accepted.everywhere } else { accepted.in_same_list }
  change(it => it.spread_depth(ids, accepted.depth))
}

pub fn decline_offer() { @declined = (@selected_id, @offer?.depth else return) }

pub fn tick(id: Size, is_ticked: Bool) {
  if is_ticked { @left_out.swap_remove(id) } else { @left_out.add(id) }
}

pub fn accept_item_offer() {
  if @ticked.is_empty() { return }
  (made, unticked) = (copy @current.lines[@selected else return], copy @left_out)
  change(it => items.accept(edit it, made, unticked))
  close_item_offer()
}

pub fn close_item_offer() { @offering_id = none }

// Runs a command on a line, and selects that line.
pub fn run(command: Command, id: Int) {
  at = @current.position_of(id) else return
  if command.is_possible(@current, at) {
    if command is :outdent | :indent { (@declined, @offering_id) = (none, none) }
    if command == :make_item { (@offering_id, @left_out) = (id, Set()) }
  }

  change(it => command.apply(edit it, at))
  go_to(id)
}

// Takes the editor to a line from elsewhere on the page, with a few lines in view above it.
pub fn point_out(id: Int) {
  (@stage, @selected_id) = (:outline, id)
  Window.focus("tree")
  Window.scroll_to_row("tree", "{id}", -context_pixels)
}

pub fn fold_at(depth: Depth?) {
  change(it => it.fold_at(depth))
  if @selected is some(at) and not @shown[at] { @selected_id = none }
}

// Shows the lines that are tucked under this one.
pub fn open_tucked(id: Int) {
  at = @current.position_of(id) else return
  if at + 1 < @current.lines.size { change(it => it.unfold_above(at + 1)) }
}

pub fn remove_cut() { change(it => it.set_cut(none)) }

// Puts one section in the place of its sibling.
pub fn move_section(id: Int, sibling_id: Int) {
  from = @current.position_of(id) else return
  to = @current.position_of(sibling_id) else return
  change(it => it.move_section(from, to))
}

pub fn show_stage(chosen: Stage) {
  @stage = chosen
  if @selected_id is some(id) { go_to(id) }
}

pub fn revise(edited: Str) {
  if edited == @source { return }
  revision = revising.revise(@current, edited)
  change(it => it = revision.after)
  forget_selection()
  for warning in wording.edit_warnings(losses.find(revision)) {
    toasts.show(warning, kind: :warning, duration: 0s)
  }
}

// Gives a buried item a line of its own, and selects that.
pub fn split(id: Size, tail: Str) {
  change(it => it = revising.split(it, id, tail))
  forget_selection()
  point_out(id + 1)
}
