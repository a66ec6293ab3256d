// Runs the built server at its limits: the most stories, with the longest names, on the largest
// page. It then kills the server, and checks that it comes back with the same page.
import exec
import tasks
import server/listener
import ./built_desk { ask, ask_timed, rows, start_server, with_editor, with_server }
import ./large_data {
  address, draft_large_page, large_story, long_name, max_sections, max_slots, slots_per_section,
  topics,
}

const story_count = 20_000
const connection_count = 50

fn file_stories() {
  _ = tasks.map_index(connection_count, first => with_editor(connection => {
    for number in first..story_count by connection_count {
      _ = ask(edit connection, "FILE {large_story(number)}")
    }
  }))
}

// This page takes the most time. Only the first and last sections take any story, so the rest have
// to look at every one. Half of the slots are pinned, to the stories that are found last.
fn publish_page(edit connection: listener.Connection) {
  draft_large_page(edit connection, pin_count: 0)
  slots = List.filled_by(slots_per_section, index => if index % 4 < 2 { "picture" } else { "text" })
  for section in 0..max_sections {
    wanted = topics(if section == 0 or section == max_sections - 1 { 0 } else { 8 })
    settings = "slots={slots.join(",")} topics={wanted} fresh=9d"
    _ = ask(edit connection, "SECTION {long_name(section)} {settings}")
  }

  for slot in 0..max_slots by 2 {
    _ = ask(edit connection, "PIN {address(slot)} {long_name(story_count - 1 - slot)}")
  }

  _ = ask_timed(edit connection, "PREVIEW +1d")
  _ = ask_timed(edit connection, "PUBLISH")
}

fn main() {
  first_server = start_server()
  file_stories()

  var normal_page = ""
  with_editor(connection => {
    _ = ask(edit connection, "FILE one-more : Too many", "ERR full")
    publish_page(edit connection)
    normal_page = rows(ask_timed(edit connection, "PAGE"))
    if normal_page.count("\n") != max_slots + 1 { panic("slots are missing") }

    for line in [
      "BREAKING {long_name(9_999)}",
      "WHY {address(max_slots - 1)}",
      "WHY {address(slots_per_section + 1)}",
      "WHY {long_name(999)}",
      "STORIES",
      "LAYOUT",
    ] {
      _ = ask_timed(edit connection, line)
    }
  })

  _ = exec.stop(first_server, :kill, 10s)

  with_server(work: () => {
    with_editor(connection => {
      if rows(ask_timed(edit connection, "LIFT")) != normal_page {
        panic("the page wasn't restored")
      }

      _ = ask(edit connection, "BREAKING {long_name(9_999)}")
      lifted_page = rows(ask_timed(edit connection, "LIFT to={address(max_slots - 1)}"))
      last_slot = lifted_page.trim_end().cut_last('\n').1 else panic("slots are missing")
      if not last_slot.contains("{long_name(9_999)}  pinned") { panic("the story wasn't pinned") }

      _ = ask_timed(edit connection, "PURGE 1h")
      if rows(ask(edit connection, "PAGE")) != lifted_page { panic("the purge changed the page") }
      _ = ask(edit connection, "FILE one-more : There's room again")
    })
  })
}
