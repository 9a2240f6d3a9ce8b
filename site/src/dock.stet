// The tools under the outline, which act on the selected line.
import icons { Icon }
import ./commands { Command }
import ./desk
import ./lines { Line }
import ./peers { Offer }
import ./wording

pub view Dock() {
  if desk.offer is some(offer) { <OfferBar offer={offer}/> }
  if not desk.item_offer.is_empty() { <ItemOffer/> }
  <footer class="dock">
    <p class="reason" role="status">
      if desk.selected is some(at) {
        line = desk.current.lines[at]
        <b>"Level {line.depth + 1}. "</b>
        {wording.reason(desk.current, line)}
        if desk.keeps_a_figure(line) { " {wording.kept_figure}" }
        if desk.problems_of(line.id).first_where(it => it is :possible_figure(_)) is some(doubt) {
          " {wording.problem_detail(desk.current, doubt)}"
        }
        if wording.make_item(desk.current, line) is some(effect) { " {effect}" }
      } else {
        "Choose a line to see why it's there. The arrow keys move and correct it."
      }
    </p>
    <div class="tools" role="group" aria-label="Selected line">
      for command in Command.all { <Tool command={command}/> }
    </div>
  </footer>
}

view Tool(command: Command) {
  live is_possible = desk.selected is some(at) and command.is_possible(desk.current, at)
  live is_on: Bool? = if desk.selected is some(at) { command.is_on(desk.current, at) } else { none }

  // The focus goes back to the outline, so that the arrow keys carry on from here.
  fn run() {
    desk.run(command, desk.selected_id else return)
    Window.focus("tree")
  }

  <button
    class="ghost"
    disabled={not @is_possible}
    aria-pressed={@is_on}
    data-tip={command.tip}
    data-tip-keys={command.keys_shown}
    on.click={run()}
  >
    match command {
      :outdent => <Icon name={icons.arrow_left_to_line}/>
      :indent => <Icon name={icons.arrow_right_to_line}/>
      :move_up => <Icon name={icons.arrow_up}/>
      :move_down => <Icon name={icons.arrow_down}/>
      :fold => <Icon name={icons.fold_vertical}/>
      :cut => <Icon name={icons.scissors_line_dashed}/>
      :essential => <Icon name={icons.star}/>
      :pin => <Icon name={icons.pin}/>
      :keep_marker => <Icon name={icons.whole_word}/>
      :make_item => <Icon name={icons.list_plus}/>
    }
    {command.label}
  </button>
}

view OfferBar(offer: Offer) {
  live count = offer.everywhere.size
  live nearby = offer.in_same_list.size

  fn accept(is_everywhere: Bool) {
    desk.accept_offer(is_everywhere)
    Window.focus("tree")
  }

  <div class="offer" role="group" aria-label="Same correction">
    <p role="status">
      "Move {@count.with_noun("similar line", "similar lines")} to level {offer.depth + 1} too?"
    </p>
    <button
      class="primary small"
      data-tip="Move them"
      data-tip-keys="Enter"
      on.click={accept(true)}
    >
      if @count == 1 { "Move it" } else { "Move all {@count}" }
    </button>
    if 0 < @nearby < @count {
      <button class="small" on.click={accept(false)}>"Only {@nearby} in this list"</button>
    }
    <button
      class="ghost small"
      on.click={
        desk.decline_offer()
        Window.focus("tree")
      }
    >
      "No thanks"
    </button>
  </div>
}

view ItemOffer() {
  live count = desk.ticked.size

  fn answer(is_accepted: Bool) {
    if is_accepted { desk.accept_item_offer() } else { desk.close_item_offer() }
    Window.focus("tree")
  }

  <div class="offer" role="group" aria-label="Same marker" on.keydown.escape={answer(false)}>
    <p role="status">
      "Make {desk.item_offer.size.with_noun("similar line an item", "similar lines items")} too?"
    </p>
    <button
      class="primary small"
      disabled={@count == 0}
      data-tip="Make the ticked lines items"
      data-tip-keys="Enter"
      on.click={answer(true)}
    >
      "Make {@count.with_noun("item", "items")}"
    </button>
    <button class="ghost small" on.click={answer(false)}>"No thanks"</button>
    <ul class="offered" on.keydown.enter={answer(true)}>
      for line in desk.item_offer row_height 26 { <OfferedLine line={line}/> }
    </ul>
  </div>
}

view OfferedLine(line: Line) {
  live name = wording.line_name(desk.current, line.id)

  <li>
    <label>
      <input
        type="checkbox"
        checked={not desk.left_out.has(line.id)}
        on.change={desk.tick(line.id, checked)}
      />
      <small>{@name}</small>
      <span class="written">{desk.current.entry(line).text}</span>
      <small class="effect">{wording.item_effect(desk.current, line)}</small>
    </label>
  </li>
}
