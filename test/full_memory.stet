// Fills the built server's memory with stories, and checks that an editor can still lift breaking
// news, withdraw a story and make room. A scene can't show this, since it has no memory limit.
import exec
import net
import settings
import server/listener
import ./built_desk { ask, large_story, rows, send, start_server, topics, with_editor }

const memory_limit: Literal = "32M"  // This holds about 14,000 of the largest stories.

// Returns how many stories were filed.
fn fill_memory(edit connection: listener.Connection) -> Int {
  var count = 0
  loop {
    reply = send(edit connection, "FILE {large_story(count)}")
    if reply.starts_with("ERR down that wasn't saved") { return count }
    if not reply.starts_with("OK ") { panic("memory didn't fill, and FILE gave {reply}") }
    count += 1
  }
}

// Below its lead, the page has `section_count` sections that the large stories fill.
fn publish_page(edit connection: listener.Connection, section_count: Int) {
  for line in [
    "FILE essay : Essay",
    "FILE hoax : Hoax",
    "FILE quake : Quake",
    "DRAFT",
    "SECTION lead slots=text,text",
    "PIN lead.1 essay",
  ] {
    _ = ask(edit connection, line)
  }

  for section in 0..section_count {
    _ = ask(edit connection, "SECTION s{section} slots={"text,".repeat(19)}text topics={topics(0)}")
  }

  for line in ["PUBLISH", "BREAKING quake"] { _ = ask(edit connection, line) }
}

fn try_full_desk(port: net.Port, section_count: Int) {
  limit = exec.EnvVar { name: "STET_MEMORY", value: "{memory_limit}" }
  server = start_server(port, "data-{section_count}", [limit])
  var filed = 0
  with_editor(port, connection => {
    publish_page(edit connection, section_count)
    filed = fill_memory(edit connection)
  })

  with_editor(port, connection => {
    _ = ask(edit connection, "WITHDRAW hoax", "OK withdrew hoax\n")
    page = rows(ask(edit connection, "LIFT", "OK quake is no longer breaking news\n"))
    lead = page.lines().first_items(2).map(row => row.words().list().join(" "))
    if lead != ["lead.1 text essay pinned Essay", "lead.2 text quake filled Quake"] {
      panic("the page wasn't restored")
    }

    var purges = 1
    while ask(edit connection, "PURGE 1h").contains("PURGE again") {
      purges += 1
      if purges > filed / 1_000 + 1 { panic("the purges aren't getting anywhere") }
    }

    Console.line("memory held {filed} stories, and {purges} purges removed them")
    shown = 2 + section_count * 20
    _ = ask(edit connection, "STORIES", "OK {min(shown, 100)} of {shown} stories")
    if rows(ask(edit connection, "PAGE")) != page { panic("the purges changed the page") }
    _ = ask(edit connection, "FILE {large_story(filed)}")
  })

  if exec.stop(server, :term, 10s) is not :exited(0) { panic("the server didn't stop cleanly") }
}

fn main() {
  port = settings.port("PORT") else panic("PORT isn't set")
  for section_count in [0, 10] { try_full_desk(port, section_count) }
}
