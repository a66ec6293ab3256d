// Fills the built server's memory, and checks that an editor can still lift breaking news, start
// it, withdraw and purge while other editors keep sending queries.
import tasks
import server/listener
import ./built_desk { ask, send, with_editor, with_server }
import ./large_data {
  draft_large_page, fill_memory, large_story, long_name, max_slots, pinned_story,
}

const draft_count = 10

const every_query: List<Text> = [
  "HELP",
  "STORIES",
  "LAYOUT",
  "LAYOUT in=draft",
  "CHANGES",
  "CHANGES in=live",
  "PAGE",
  "PREVIEW",
  "WHY {long_name(0)}",
  "WHY {long_name(0)}.1 in=draft",
]

// A client that stalls sends many queries ahead, and never reads a reply.
type Client = patient | stalled

// Every slot but one is pinned to a story that's embargoed, and there's another story to fill each.
fn publish_page(edit connection: listener.Connection) {
  for number in 0..max_slots { _ = ask(edit connection, "FILE {large_story(number)}") }

  draft_large_page(edit connection, pin_count: max_slots - 1, release: :tomorrow)
  for line in ["PUBLISH", "BREAKING {long_name(0)}"] { _ = ask(edit connection, line) }
}

// Each query has to get a reply.
fn keep_asking(edit connection: listener.Connection, query: Str, client: Client) {
  _ = tasks.sleep(200ms)  // The server queues new connections' first queries, and not later ones.
  if client is :stalled {
    connection.send("{query}\n".repeat(100))
    connection.flush()
    _ = tasks.sleep(forever)
    return
  }

  loop {
    reply = send(edit connection, query)
    if not reply.starts_with("OK ") and not reply.starts_with("ERR full ") {
      panic("{query} gave {reply}")
    }
  }
}

fn send_commands(edit connection: listener.Connection) {
  for round in 1..=3 {
    _ = tasks.sleep(500ms)
    _ = ask(edit connection, "LIFT", "OK {long_name(0)} is no longer breaking news\n")
    _ = ask(edit connection, "WITHDRAW {pinned_story(round)}")
    _ = ask(edit connection, "PURGE 9d", "OK purged 0 stories\n")
    _ = ask(edit connection, "BREAKING {long_name(0)}", "OK {long_name(0)} is breaking news\n")
  }
}

fn try_beside(count: Int, queries: [Text], client: Client = :patient) {
  Console.line("beside {count} {client.name} connections that send {queries.join(", ")}")
  tasks.cancel_when(
    () => with_editor(connection => send_commands(edit connection)),
    () => tasks.each_index(count, index => {
      (editor, query) = (1 + index % draft_count, queries[index % queries.size])
      with_editor(connection => keep_asking(edit connection, query, client), editor) catch _ {
        if not tasks.is_canceled() { panic("{query} lost its connection") }
      }
    }),
  )
}

fn main() {
  with_server(memory: "64M", work: () => {
    with_editor(connection => publish_page(edit connection))
    for editor in 1..=draft_count {
      with_editor(connection => { _ = ask(edit connection, "DRAFT") }, editor)
    }

    // Until memory is full, there's room for pages too, and the queries can fill it by themselves.
    for client in Client.all { try_beside(200, every_query, client) }

    with_editor(connection => { _ = fill_memory(edit connection, first: max_slots) })
    try_beside(10, ["CHANGES"])
    for query in ["CHANGES", "STORIES"] { try_beside(40, [query]) }

    for client in Client.all { try_beside(200, every_query, client) }

    // Once the crowd has gone, a query works even with memory full.
    with_editor(connection => { _ = ask(edit connection, "STORIES") })
  })
}
