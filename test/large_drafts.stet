// Runs the built server with drafts of the largest page, on which every slot is pinned.
import server/listener
import ./built_desk { ask, ask_timed, editor_count, rows, with_editor, with_server }
import ./large_data {
  address, draft_large_page, fill_memory, max_slots, memory_is_full, pinned_story,
}

fn publish_page(edit connection: listener.Connection) {
  draft_large_page(edit connection)
  _ = ask(edit connection, "PUBLISH")
}

// One editor moves every story down a slot, and another takes the last slot. So each move clashes
// only once the one below it has given way.
fn merge_longest_chain() {
  last = max_slots - 1
  with_editor(connection => {
    _ = ask(edit connection, "DRAFT")
    for slot in reverse 0..last {
      _ = ask(edit connection, "PIN {address(slot + 1)} {pinned_story(slot)}")
    }
  })

  with_editor(editor: 1, work: connection => {
    for line in ["FILE late : Late", "DRAFT", "PIN {address(last)} late", "PUBLISH"] {
      _ = ask(edit connection, line)
    }
  })

  with_editor(connection => {
    _ = ask_timed(edit connection, "CHANGES", "OK {max_slots} changes since edition 1\n")
    _ = ask_timed(
      edit connection,
      "MERGE",
      "ERR clash edition 2 by e1 clashes with {last} changes ",
    )
    if ask_timed(edit connection, "MERGE under=2").count("dropped: pin ") != last {
      panic("a dropped change wasn't listed")
    }

    if rows(ask(edit connection, "LAYOUT in=draft")) != rows(ask(edit connection, "LAYOUT")) {
      panic("the live layout didn't win")
    }
  })
}

// Every slot is pinned, so a lift can only renew its story's own pin.
fn lift_among_pins() {
  with_editor(connection => {
    _ = ask(edit connection, "BREAKING late")
    _ = ask_timed(edit connection, "LIFT to={address(max_slots - 2)}", "ERR pinned ")
    _ = ask_timed(edit connection, "LIFT to={address(max_slots - 1)}")
  })
}

// The drafts take most of the memory, and stories take the rest.
fn purge_among_drafts() {
  for editor in 0..editor_count {
    with_editor(connection => { _ = ask(edit connection, "DRAFT") }, editor)
  }

  with_editor(connection => {
    _ = fill_memory(edit connection)
    _ = ask(edit connection, "MERGE", memory_is_full)
    _ = ask(edit connection, "CHANGES in=live", "OK 1 change since edition 2\n")  // the lift's pin
    _ = ask(edit connection, "PURGE 1h", "OK purged 1,000 stories")
  })
}

fn main() {
  with_server(memory: "64M", work: () => {
    with_editor(connection => publish_page(edit connection))
    merge_longest_chain()
    lift_among_pins()
    purge_among_drafts()
  })
}
