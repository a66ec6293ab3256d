// Runs the built server with drafts of the largest page, on which every slot is pinned.
import exec
import net
import settings
import server/listener
import ./built_desk {
  ask, ask_timed, editor_count, large_story, long_name, rows, send, start_server, topics,
  with_editor,
}

const section_count = 30
const slot_count = 20
const pin_count = section_count * slot_count

// Slots count from 0 here, down the whole page.
fn address(slot: Int) -> Text { "{long_name(slot / slot_count)}.{slot % slot_count + 1}" }

// Story n is pinned in slot n.
fn publish_pinned_page(edit connection: listener.Connection) {
  _ = ask(edit connection, "DRAFT")
  slots = "{"text,".repeat(slot_count - 1)}text"
  for section in 0..section_count {
    _ = ask(edit connection, "SECTION {long_name(section)} slots={slots} topics={topics(0)}")
  }

  for slot in 0..pin_count {
    _ = ask(edit connection, "FILE {large_story(slot)}")
    _ = ask(edit connection, "PIN {address(slot)} {long_name(slot)}")
  }

  _ = ask(edit connection, "PUBLISH")
}

// One editor moves every story down a slot, and another takes the last slot. So each move clashes
// only once the one below it has given way.
fn merge_longest_chain(port: net.Port) {
  last = pin_count - 1
  with_editor(port, connection => {
    _ = ask(edit connection, "DRAFT")
    for slot in reverse 0..last {
      _ = ask(edit connection, "PIN {address(slot + 1)} {long_name(slot)}")
    }
  })

  with_editor(port, editor: 1, work: connection => {
    for line in ["FILE late : Late", "DRAFT", "PIN {address(last)} late", "PUBLISH"] {
      _ = ask(edit connection, line)
    }
  })

  with_editor(port, connection => {
    _ = ask_timed(edit connection, "CHANGES", "OK {pin_count} changes since edition 1\n")
    _ = ask_timed(
      edit connection,
      "MERGE",
      "ERR clash edition 2 by e1 clashes with {last} changes ",
    )
    if ask_timed(edit connection, "MERGE under=2").count("dropped: pin ") != last {
      panic("a dropped change wasn't listed")
    }

    if rows(ask(edit connection, "LAYOUT in=draft")) != rows(ask(edit connection, "LAYOUT")) {
      panic("the live layout didn't win")
    }
  })
}

// Every slot is pinned, so a lift can only renew its story's own pin.
fn lift_among_pins(port: net.Port) {
  with_editor(port, connection => {
    _ = ask(edit connection, "BREAKING late")
    _ = ask_timed(edit connection, "LIFT to={address(pin_count - 2)}", "ERR pinned ")
    _ = ask_timed(edit connection, "LIFT to={address(pin_count - 1)}")
  })
}

// The drafts take most of the memory, and stories take the rest.
fn purge_among_drafts(port: net.Port) {
  for editor in 0..editor_count {
    with_editor(port, connection => { _ = ask(edit connection, "DRAFT") }, editor)
  }

  with_editor(port, connection => {
    var number = 10_000
    while send(edit connection, "FILE {large_story(number)}").starts_with("OK ") { number += 1 }

    _ = ask(edit connection, "MERGE", "ERR full the desk's memory is full")
    _ = ask(edit connection, "CHANGES in=live", "OK 1 change since edition 2\n")  // the lift's pin
    _ = ask(edit connection, "PURGE 1h", "OK purged 1,000 stories")
  })
}

fn main() {
  port = settings.port("PORT") else panic("PORT isn't set")
  server = start_server(port, more_settings: [exec.EnvVar { name: "STET_MEMORY", value: "64M" }])
  with_editor(port, connection => publish_pinned_page(edit connection))
  merge_longest_chain(port)
  lift_among_pins(port)
  purge_among_drafts(port)
  if exec.stop(server, :term, 10s) is not :exited(0) { panic("the server didn't stop cleanly") }
}
