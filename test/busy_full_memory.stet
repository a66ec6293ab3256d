// Fills the built server's memory, and checks that an editor can still lift breaking news, start
// it, withdraw and purge while other editors keep sending queries.
import exec
import net
import settings
import tasks
import server/listener
import ./built_desk { ask, large_story, long_name, send, start_server, topics, with_editor }

const draft_count = 10

const every_query: List<Text> = [
  "HELP",
  "STORIES",
  "LAYOUT",
  "LAYOUT in=draft",
  "CHANGES",
  "CHANGES in=live",
  "PAGE",
  "PREVIEW",
  "WHY {long_name(0)}",
  "WHY {long_name(0)}.1 in=draft",
]

// A client that stalls sends many queries ahead, and never reads a reply.
type Client = patient | stalled

// The largest page, on which every slot but one is pinned to a story that's embargoed.
fn publish_page(edit connection: listener.Connection) {
  for number in 0..600 { _ = ask(edit connection, "FILE {large_story(number)}") }

  _ = ask(edit connection, "DRAFT")
  for section in 0..30 {
    slots = "{"text,".repeat(19)}text"
    _ = ask(edit connection, "SECTION {long_name(section)} slots={slots} topics={topics(0)}")
  }

  for slot in 0..599 {
    number = 1_000 + slot
    _ = ask(edit connection, "FILE {large_story(number).replace("=-1d", "=+1d")}")
    _ = ask(edit connection, "PIN {long_name(slot / 20)}.{slot % 20 + 1} {long_name(number)}")
  }

  for line in ["PUBLISH", "BREAKING {long_name(0)}"] { _ = ask(edit connection, line) }
}

fn fill_memory(edit connection: listener.Connection) {
  var number = 2_000
  while send(edit connection, "FILE {large_story(number)}").starts_with("OK ") { number += 1 }

  _ = ask(edit connection, "FILE {large_story(number)}", "ERR full the desk's memory is full")
}

// Each query has to get a reply.
fn keep_asking(edit connection: listener.Connection, query: Str, client: Client) {
  _ = tasks.sleep(200ms)  // The server queues new connections' first queries, and not later ones.
  if client is :stalled {
    connection.send("{query}\n".repeat(100))
    connection.flush()
    _ = tasks.sleep(forever)
    return
  }

  loop {
    reply = send(edit connection, query)
    if not reply.starts_with("OK ") and not reply.starts_with("ERR full ") {
      panic("{query} gave {reply}")
    }
  }
}

fn send_commands(edit connection: listener.Connection) {
  for round in 1..=3 {
    _ = tasks.sleep(500ms)
    _ = ask(edit connection, "LIFT", "OK {long_name(0)} is no longer breaking news\n")
    _ = ask(edit connection, "WITHDRAW {long_name(1_000 + round)}")
    _ = ask(edit connection, "PURGE 9d", "OK purged 0 stories\n")
    _ = ask(edit connection, "BREAKING {long_name(0)}", "OK {long_name(0)} is breaking news\n")
  }
}

fn try_beside(port: net.Port, count: Int, queries: [Text], client: Client = :patient) {
  Console.line("beside {count} {client.name} connections that send {queries.join(", ")}")
  tasks.cancel_when(
    () => with_editor(port, connection => send_commands(edit connection)),
    () => tasks.each_index(count, index => {
      (editor, query) = (1 + index % draft_count, queries[index % queries.size])
      with_editor(port, connection => keep_asking(edit connection, query, client), editor) catch _ {
        if not tasks.is_canceled() { panic("{query} lost its connection") }
      }
    }),
  )
}

fn main() {
  port = settings.port("PORT") else panic("PORT isn't set")
  server = start_server(port, more_settings: [exec.EnvVar { name: "STET_MEMORY", value: "64M" }])
  with_editor(port, connection => publish_page(edit connection))
  for editor in 1..=draft_count {
    with_editor(port, connection => { _ = ask(edit connection, "DRAFT") }, editor)
  }

  // Until memory is full, there's room for pages too, and the queries can fill it by themselves.
  for client in Client.all { try_beside(port, 200, every_query, client) }

  with_editor(port, connection => fill_memory(edit connection))
  try_beside(port, 10, ["CHANGES"])
  for query in ["CHANGES", "STORIES"] { try_beside(port, 40, [query]) }

  for client in Client.all { try_beside(port, 200, every_query, client) }

  // Once the crowd has gone, a query works even with memory full.
  with_editor(port, connection => { _ = ask(edit connection, "STORIES") })
  if exec.stop(server, :term, 10s) is not :exited(0) { panic("the server didn't stop cleanly") }
}
