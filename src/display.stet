// Writes the desk's values out for an editor to read.
import time
import ./layouts { Layout, Section }
import ./pages { Cell, Page }
import ./replies { columns }

// Each line has the options that SECTION would take.
pub fn layout_lines(layout: Layout) -> List<Text> { columns(layout.sections.map(section_row)) }

fn section_row(section: Section) -> List<Text> {
  freshness = match section.rules.freshness {
    :any_age => "any"
    :up_to(age) => duration_text(age)
  }

  [
    section.name,
    "slots={section.kinds.map(kind => kind.name).join(",")}",
    "topics={section.rules.topics.join(",")}",
    "fresh={freshness}",
  ]
}

pub fn page_lines(page: Page) -> List<Text> { columns(page.cells.map(cell_row)) }

fn cell_row(cell: Cell) -> List<Text> {
  slot: List<Text> = ["{cell.slot.address()}", cell.slot.kind.name]
  placement = cell.placement else return slot + ["-", "empty"]
  slot + [placement.story.slug, placement.reason.name, placement.story.headline]
}

// As in 6h or 1h30m.
pub fn duration_text(duration: Duration) -> Text {
  time.format_duration(duration).replace("m0s", "m").replace("h0m", "h")
}
