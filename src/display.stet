// Writes the desk's values out for an editor to read.
import time
import ./changes { Change, Setting }
import ./layouts { Layout, Pin, Section }
import ./pages { Cell, Page }
import ./replies { columns, time_text }

// Lists the sections, with the options that SECTION would take, and then the pins.
pub fn layout_lines(layout: Layout) -> List<Text> {
  var lines = columns(layout.sections.map(section_row))
  for slot in layout.slots() {
    if slot.pin is some(pin) {
      lines.push("{slot.address()} has {pin.slug} {pin_text(pin)}")
    }
  }

  lines
}

pub fn pin_text(pin: Pin) -> Text {
  until = pin.until else return "pinned by {pin.editor}"
  "pinned by {pin.editor} until {time_text(until)}"
}

fn section_row(section: Section) -> List<Text> {
  [
    section.name,
    setting_text(section, :slots),
    setting_text(section, :topics),
    setting_text(section, :fresh),
  ]
}

fn setting_text(section: Section, setting: Setting) -> Text {
  match (setting, section.rules.freshness) {
    (:slots, _) => "slots={section.kinds.map(kind => kind.name).join(",")}"
    (:topics, _) => "topics={section.rules.topics.join(",")}"
    (:fresh, :any_age) => "fresh=any"
    (:fresh, :up_to(age)) => "fresh={duration_text(age)}"
  }
}

// `later` is the layout that has the change.
pub fn change_line(change: Change, later: Layout) -> Text {
  match change {
    :add(name) => {
      section = later.section(name) else panic("a layout has the sections that it added")
      "add {section_row(section).join(" ")}"
    }
    :drop(name) => "drop {name}"
    :set(name, setting) => {
      section = later.section(name) else panic("a layout has the sections that it set")
      "set {name} {setting_text(section, setting)}"
    }
    :order => "order {later.section_names().join(",")}"
    :pin(slug) => {
      address = later.address_of(slug) else panic("a layout has the pins that it set")
      until = later.pins[address].until else return "pin {address} {slug}"
      "pin {address} {slug} until={time_text(until)}"
    }
    :unpin(slug) => "unpin {slug}"
  }
}

// Lists the slots, and then has a note for each pin that doesn't apply and any story pushed off.
pub fn page_lines(page: Page) -> List<Text> {
  var rows = page.cells.map(cell_row)
  if page.banner is some(story) {
    rows.insert(0, ["banner", "text", story.slug, "breaking", story.headline])
  }

  var lines = columns(rows)
  if page.pushed_off is some(placement) {
    lines.push("note: breaking news pushed {placement.story.slug} off the page")
  }

  for cell in page.cells {
    if lapse_text(cell) is some(text) { lines.push("note: {text}") }
  }

  lines
}

pub fn lapse_text(cell: Cell) -> Text? {
  pin = try cell.slot.pin
  subject = "the pin of {pin.slug} at {cell.slot.address()}"
  match try cell.lapse {
    :expired => "{subject} has expired"
    :blocked(obstacle) => "{subject} doesn't apply, because the story {obstacle.label}"
  }
}

fn cell_row(cell: Cell) -> List<Text> {
  slot: List<Text> = ["{cell.slot.address()}", cell.slot.kind.name]
  placement = cell.placement else return slot + ["-", "empty"]
  how = if placement.push is none { placement.reason.name } else { "pushed" }
  slot + [placement.story.slug, how, placement.story.headline]
}

// As in 6h or 1h30m.
pub fn duration_text(duration: Duration) -> Text {
  time.format_duration(duration).replace("m0s", "m").replace("h0m", "h")
}
