// Runs the built server at its limits: the most stories, with the longest names, on the largest
// page. It then kills the server, and checks that it comes back with the same page.
//
// This starts in an empty folder, with the program's path in PROGRAM and a free port in PORT.
import exec
import net
import settings
import tasks
import server/listener
import ./built_desk {
  ask, ask_timed, large_story, long_name, rows, start_server, topics, with_editor,
}

const story_count = 20_000
const connection_count = 50
const section_count = 30
const slot_count = 20

fn file_stories(port: net.Port) {
  _ = tasks.map_index(connection_count, first => with_editor(port, connection => {
    for number in first..story_count by connection_count {
      _ = ask(edit connection, "FILE {large_story(number)}")
    }
  }))
}

// Only the first and last sections take any story, so the rest have to look at every one. Half of
// the slots are pinned, to the stories that are found last.
fn publish_largest_page(edit connection: listener.Connection) {
  _ = ask(edit connection, "DRAFT")
  slots = List.filled_by(slot_count, index => if index % 4 < 2 { "picture" } else { "text" })
  for section in 0..section_count {
    wanted = topics(if section == 0 or section == section_count - 1 { 0 } else { 8 })
    _ = ask(edit connection, "SECTION s{section} slots={slots.join(",")} topics={wanted} fresh=9d")
    for number in 1..=slot_count by 2 {
      slug = long_name(story_count - section * slot_count - number)
      _ = ask(edit connection, "PIN s{section}.{number} {slug}")
    }
  }

  _ = ask_timed(edit connection, "PREVIEW +1d")
  _ = ask_timed(edit connection, "PUBLISH")
}

fn main() {
  port = settings.port("PORT") else panic("PORT isn't set")
  first_server = start_server(port)
  file_stories(port)

  var normal_page = ""
  with_editor(port, connection => {
    _ = ask(edit connection, "FILE one-more : Too many", "ERR full")
    publish_largest_page(edit connection)
    normal_page = rows(ask_timed(edit connection, "PAGE"))
    if normal_page.count("\n") != section_count * slot_count + 1 { panic("slots are missing") }

    for line in [
      "BREAKING {long_name(9_999)}",
      "WHY s29.20",
      "WHY s1.2",
      "WHY {long_name(999)}",
      "STORIES",
      "LAYOUT",
    ] {
      _ = ask_timed(edit connection, line)
    }
  })

  _ = exec.stop(first_server, :kill, 10s)

  second_server = start_server(port)
  with_editor(port, connection => {
    if rows(ask_timed(edit connection, "LIFT")) != normal_page { panic("the page wasn't restored") }

    _ = ask(edit connection, "BREAKING {long_name(9_999)}")
    lifted_page = rows(ask_timed(edit connection, "LIFT to=s29.20"))
    last_slot = lifted_page.trim_end().cut_last('\n').1 else panic("slots are missing")
    if not last_slot.contains("{long_name(9_999)}  pinned") { panic("the story wasn't pinned") }

    _ = ask_timed(edit connection, "PURGE 1h")
    if rows(ask(edit connection, "PAGE")) != lifted_page { panic("the purge changed the page") }
    _ = ask(edit connection, "FILE one-more : There's room again")
  })

  if exec.stop(second_server, :term, 10s) is not :exited(0) {
    panic("the server didn't stop cleanly")
  }
}
