// How long the description is on a phone, and how far down each essential fact comes.
import icons { Icon }
import ./desk
import ./lines { Line }
import ./phone { Layout }
import ./preview
import ./topics
import ./wording

// Past this many, the pictures of screens would crowd out the facts.
const max_thumbnails = 14

pub view Length() {
  live count = desk.layout.screen_count()
  live pasted_count = desk.pasted_layout.screen_count()

  <section class="panel">
    <h2 class="length">
      <strong>"{@count}"</strong>
      if @count == 1 { " phone screen" } else { " phone screens" }
      if @count != @pasted_count { <small>" was {@pasted_count}"</small> }
    </h2>
    <div class="thumbnails">
      for index in 0..min(@count, max_thumbnails) { <Thumbnail of={desk.layout} index={index}/> }
      if @count > max_thumbnails { <small>"+{@count - max_thumbnails}"</small> }
    </div>
  </section>
}

// Each row is a bar as long as its words, and the picture's units are those of the layout.
view Thumbnail(of: Layout, index: Int) {
  row_height = 1500

  <button
    class="plain thumbnail"
    aria-label="Show screen {index + 1}"
    on.click={preview.show_screen(index)}
  >
    <svg viewBox="0 0 {of.phone.text_width()} {of.phone.rows * row_height}" aria-hidden="true">
      for number, row in of.screen(index) if row.id is not none or row.behind > 0 key number {
        <rect
          class.heading={row.is_heading}
          class.essential={row.is_essential}
          x={row.left()}
          y={number * row_height}
          width={row.right() - row.left()}
          height="900"
        />
      }
    </svg>
  </button>
}

pub view Facts() {
  live essentials = desk.current.lines.filter(line => line.is_essential)

  <section class="panel" aria-labelledby="facts-title">
    <h2 id="facts-title">"Essential facts"</h2>
    if @essentials.is_empty() {
      <p class="hint">
        "Star the lines that a shopper mustn't miss, to see how far down they are."
      </p>
    }
    <ul>
      for line in @essentials { <Fact line={line}/> }
    </ul>
    <Suggestions/>
  </section>
}

view Fact(line: Line) {
  row = desk.layout.row_of(line.id) else return
  device = desk.layout.phone
  before = device.in_screens(row)
  pasted = device.in_screens(desk.pasted_layout.row_of(line.id) else row)
  longest = max(desk.layout.rows.size, desk.pasted_layout.rows.size)

  <li>
    <button
      class="plain fact"
      class.is-first={row < device.rows}
      on.click={desk.point_out(line.id)}
    >
      <span class="fact-words"><Icon name={icons.star}/>{desk.current.title(line)}</span>
      <span class="track"><span style.width="{row * 100 / longest}%"></span></span>
      <span class="distance">
        <b>"{before} screens before it"</b>
        if before != pasted { <small>" was {pasted}"</small> }
      </span>
    </button>
  </li>
}

view Suggestions() {
  live suggestions = topics.suggest(desk.current)

  if @suggestions.is_empty() { return }
  <div class="suggestions" role="group" aria-label="Suggested facts">
    for suggestion in @suggestions {
      <button
        class="small"
        data-tip="Star {wording.line_name(desk.current, suggestion.id)}"
        on.click={desk.run(:essential, suggestion.id)}
      >
        <Icon name={icons.plus}/>{suggestion.topic.title}
      </button>
    }
  </div>
}
