// Fills the built server's memory with stories, and checks that an editor can still lift breaking
// news, withdraw a story and make room. A scene can't show this, since it has no memory limit.
import exec
import settings
import server/listener
import ./built_desk { ask, large_story, send, start_server, with_editor }

const memory_limit: Literal = "32M"  // This holds about 14,000 of the largest stories.

// Returns how many stories were filed.
fn fill_memory(edit connection: listener.Connection) -> Int {
  var count = 0
  loop {
    reply = send(edit connection, "FILE {large_story(count)}")
    if reply.starts_with("ERR down that wasn't saved") { return count }
    if not reply.starts_with("OK ") { panic("memory didn't fill, and FILE gave {reply}") }
    count += 1
  }
}

fn main() {
  port = settings.port("PORT") else panic("PORT isn't set")
  server = start_server(port, [exec.EnvVar { name: "STET_MEMORY", value: "{memory_limit}" }])
  var filed = 0
  with_editor(port, connection => {
    for line in [
      "FILE essay : Essay",
      "FILE hoax : Hoax",
      "FILE quake : Quake",
      "DRAFT",
      "SECTION lead slots=text,text",
      "PIN lead.1 essay",
      "PUBLISH",
      "BREAKING quake",
    ] {
      _ = ask(edit connection, line)
    }

    filed = fill_memory(edit connection)
  })

  page = "  lead.1  text  essay  pinned  Essay\n  lead.2  text  quake  filled  Quake\n"
  with_editor(port, connection => {
    _ = ask(edit connection, "WITHDRAW hoax", "OK withdrew hoax\n")
    _ = ask(edit connection, "LIFT", "OK quake is no longer breaking news\n{page}")

    var purges = 1
    while ask(edit connection, "PURGE 1h").contains("PURGE again") {
      purges += 1
      if purges > filed / 1_000 + 1 { panic("the purges aren't getting anywhere") }
    }

    Console.line("memory held {filed} stories, and {purges} purges removed them")
    _ = ask(edit connection, "STORIES", "OK 2 of 2 stories\n")
    if not ask(edit connection, "PAGE").contains(page) { panic("the purges changed the page") }
    _ = ask(edit connection, "FILE {large_story(0)}")
  })

  if exec.stop(server, :term, 10s) is not :exited(0) { panic("the server didn't stop cleanly") }
}
