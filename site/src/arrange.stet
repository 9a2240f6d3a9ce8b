// The sections as cards, to drag into order.
import icons { Icon }
import extra/sortable { Sortable }
import ./desk
import ./lines
import ./marks { CutRule, FoldToggle, StarToggle }
import ./sections { Section }
import ./settings

pub view Arrange() {
  // This is the id of the section whose parts are listed.
  var opened_id: Size? = none

  live opened: Size? = find_opened(@opened_id)
  live listed = sections.under(desk.current, @opened, settings.scheme, desk.layout)
  live longest = @listed.map(section => section.rows).max() else 0

  fn go_up() {
    above = lines.parent(desk.current.lines, @opened else return)
    @opened_id = above.map(at => desk.current.lines[at].id)
  }

  <div class="arrange" tabindex="-1">
    if @opened is some(at) {
      <p class="crumb">
        <button class="small" on.click={go_up()}><Icon name={icons.arrow_left}/>"Back"</button>
        <b>{desk.current.title(desk.current.lines[at])}</b>
      </p>
    } else {
      <p class="crumb">"Drag what shoppers need to the top, and fold what can wait."</p>
    }
    <Sortable
      items={@listed}
      id={section => section.id}
      name={section => section.name()}
      label="Sections"
      on.move={desk.move_section(value.id, @listed[value.to.index].id)}
    >
      view row(section) {
        <Card section={section} longest={@longest} on.open={@opened_id = section.id}/>
      }
    </Sortable>
  </div>
}

// Undo can take away the opened section's children, and the list then goes back to the top.
fn find_opened(id: Size?) -> Size? {
  at = try desk.current.position_of(try id)
  if lines.has_children(desk.current.lines, at) { at } else { none }
}

view Card(section: Section, longest: Int, on.open) {
  <div class="section-card" class.essential={section.line.is_essential}>
    <CutRule line={section.line}/>
    <FoldToggle line={section.line} is_foldable={section.is_foldable}/>
    <div class="summary">
      <span class="title"><b>{section.label}</b>" {section.title}"</span>
      <span class="size">
        <span class="meter" style.width="{section.rows * 40 / max(longest, 1)}%"></span>
        <small>{describe(section)}</small>
      </span>
    </div>
    if section.line_count > 1 {
      <button class="ghost small" aria-label="Parts of {section.name()}" on.click={on.open()}>
        "Parts" <Icon name={icons.chevron_right}/>
      </button>
    }
    <StarToggle line={section.line}/>
  </div>
}

fn describe(section: Section) -> Text {
  var parts: List<Text> = [section.line_count.with_noun("line", "lines")]
  screens = settings.device.in_screens(section.rows)
  if screens != "0.0" { parts.push("{screens} screens") }
  if section.essential_count > 0 { parts.push("{section.essential_count} essential") }
  parts.join(" · ")
}
