// The description as a shopper's phone shows it.
import ./desk
import ./phone { Phone, Row }
import ./settings
import ./wording
import ./wrapping

pub view Preview() {
  live device = desk.layout.phone
  live selected_row: Size? = if desk.selected_id is some(id) {
    desk.layout.row_of(id)
  } else {
    none
  }

  task follow_selection {
    restart on @selected_row

    show_screen((@selected_row else return) / @device.rows)
  }

  <section class="preview" aria-label="Phone preview" style.--rows="{@device.rows}">
    <div class="segmented" role="group" aria-label="Phone size">
      for size in Phone.all {
        <button
          class="small"
          aria-pressed={size == @device}
          data-tip="{size.pixels} pixels wide, {size.rows} rows"
          on.click={settings.set_device(size)}
        >
          {size.title}
        </button>
      }
    </div>
    <div class="phone">
      <div
        id="glass"
        class="glass"
        tabindex="0"
        role="group"
        aria-label="Screens"
        style.width="{ems(@device.text_width())}em"
      >
        for index in 0..desk.layout.screen_count() row_height 520 { <Screen index={index}/> }
      </div>
    </div>
  </section>
}

pub fn show_screen(index: Int) { Window.scroll_to_row("glass", "{index}", 0.0) }

view Screen(index: Int) {
  <div class="screen" data-number={index + 1}>
    for number, row in desk.layout.screen(index) key number {
      if row.behind > 0 { <MoreRow row={row}/> } else { <PhoneRow row={row}/> }
    }
  </div>
}

view PhoneRow(row: Row) {
  <div
    class="phone-row"
    class.heading={row.is_heading}
    class.essential={row.is_essential}
    class.selected={row.id is some(id) and desk.selected_id == some(id)}
    style.padding-left="{ems(row.start)}em"
  >
    <span class="label" style.width="{ems(row.indent - row.start)}em">{row.label}</span>
    <span class="text">{row.words}</span>
    if row.tucked > 0 and row.id is some(id) {
      <button
        class="plain more"
        aria-label="Open {row.tucked} more under {wording.line_name(desk.current, id)}"
        on.click={desk.open_tucked(id)}
      >
        "+{row.tucked}"
      </button>
    }
  </div>
}

view MoreRow(row: Row) {
  <button class="plain phone-row rest" data-tip="Remove the cut" on.click={desk.remove_cut()}>
    <b>{row.words}</b>" {row.behind.with_noun("line", "lines")}"
  </button>
}

fn ems(width: Int) -> F64 { F64(width) / F64(wrapping.em) }
