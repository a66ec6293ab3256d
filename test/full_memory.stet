// Fills the built server's memory with stories, and checks that an editor can still lift breaking
// news, withdraw a story and make room, whatever the size of the page. A scene can't show this,
// since it has no memory limit.
import exec
import net
import settings
import server/listener
import ./built_desk { ask, large_story, long_name, rows, send, start_server, topics, with_editor }

const memory_limit: Literal = "32M"  // This holds about 6,000 of the largest stories.
const small_story_count = 15_000

// Memory can be filled with new stories, or by making small ones larger.
type Growth = filing | amending

// Sends a line for each number from 0 until memory is full, and returns how many were accepted.
fn repeat_until_full(edit connection: listener.Connection, line_for: fn(Int) -> Text) -> Int {
  var count = 0
  loop {
    reply = send(edit connection, line_for(count))
    if reply.starts_with("ERR full the desk's memory is full") { return count }
    if not reply.starts_with("OK ") { panic("memory didn't fill, and the reply was {reply}") }
    count += 1
  }
}

// Returns how many stories were filed.
fn fill_memory(edit connection: listener.Connection, growth: Growth) -> Int {
  if growth is :filing {
    return repeat_until_full(edit connection, number => "FILE {large_story(number)}")
  }

  for number in 0..small_story_count {
    _ = ask(edit connection, "FILE {long_name(number)} release=-1d : Small")
  }

  _ = repeat_until_full(edit connection, number => "AMEND {large_story(number)}")
  small_story_count
}

// Below its lead, the page has `section_count` sections of the kind that takes the most memory:
// each slot is pinned to a large story that's embargoed, and so is filled with another.
fn publish_page(edit connection: listener.Connection, section_count: Int) {
  for line in [
    "FILE essay : Essay",
    "FILE hoax : Hoax",
    "FILE quake : Quake",
    "DRAFT",
    "SECTION lead slots=text,text",
    "PIN lead.1 essay",
  ] {
    _ = ask(edit connection, line)
  }

  for section in 0..section_count {
    name = long_name(section)
    _ = ask(edit connection, "SECTION {name} slots={"text,".repeat(19)}text topics={topics(0)}")
    for slot in 1..=20 {
      number = 100_000 + section * 20 + slot
      _ = ask(edit connection, "FILE {large_story(number)}")
      _ = ask(edit connection, "AMEND {long_name(number)} release=+1d")
      _ = ask(edit connection, "PIN {name}.{slot} {long_name(number)}")
    }
  }

  for line in ["PUBLISH", "BREAKING quake"] { _ = ask(edit connection, line) }
}

fn try_full_desk(port: net.Port, section_count: Int, growth: Growth) {
  limit = exec.EnvVar { name: "STET_MEMORY", value: "{memory_limit}" }
  server = start_server(port, "{growth.name}-{section_count}", [limit])
  var filed = 0
  with_editor(port, connection => {
    publish_page(edit connection, section_count)
    filed = fill_memory(edit connection, growth)
  })

  with_editor(port, connection => {
    _ = ask(edit connection, "AMEND hoax release=+1h")
    _ = ask(edit connection, "BREAKING quake")
    _ = ask(edit connection, "LIFT to=lead.2", "ERR full the desk's memory is full")
    _ = ask(edit connection, "WITHDRAW hoax", "OK withdrew hoax\n")
    page = rows(ask(edit connection, "LIFT", "OK quake is no longer breaking news\n"))
    lead = page.lines().first_items(2).map(row => row.words().list().join(" "))
    if lead != ["lead.1 text essay pinned Essay", "lead.2 text quake filled Quake"] {
      panic("the page wasn't restored")
    }

    var purges = 1
    while ask(edit connection, "PURGE 1h").contains("PURGE again") {
      purges += 1
      if purges > filed / 1_000 + 1 { panic("the purges aren't getting anywhere") }
    }

    Console.line("memory held {filed} stories, and {purges} purges removed them")
    kept = 2 + section_count * 40
    _ = ask(edit connection, "STORIES", "OK {min(kept, 100)} of {kept.with_commas()} stories")
    if rows(ask(edit connection, "PAGE")) != page { panic("the purges changed the page") }
    _ = ask(edit connection, "FILE {large_story(filed)}")
  })

  if exec.stop(server, :term, 10s) is not :exited(0) { panic("the server didn't stop cleanly") }
}

// Lifts to a slot as memory fills, so that the last lifts only just have room. Each has to be
// answered, and the one that's refused has to leave the news breaking.
fn lift_until_full(port: net.Port) {
  limit = exec.EnvVar { name: "STET_MEMORY", value: "{memory_limit}" }
  server = start_server(port, "lifting", [limit])
  with_editor(port, connection => {
    publish_page(edit connection, 29)
    var filed = 0
    loop {
      reply = send(edit connection, "LIFT to=lead.2")
      if reply.starts_with("ERR full the desk's memory is full") { break }
      if not reply.starts_with("OK ") { panic("a lift gave {reply}") }

      _ = ask(edit connection, "BREAKING quake")
      for number in filed..filed + 200 { _ = send(edit connection, "FILE {large_story(number)}") }

      filed += 200
    }

    if filed == 0 { panic("there was never room to lift") }
    _ = ask(edit connection, "LIFT", "OK quake is no longer breaking news\n")
  })

  if exec.stop(server, :term, 10s) is not :exited(0) { panic("the server didn't stop cleanly") }
}

fn main() {
  port = settings.port("PORT") else panic("PORT isn't set")
  for section_count in [0, 1, 10, 29] { try_full_desk(port, section_count, :filing) }

  try_full_desk(port, 29, :amending)
  lift_until_full(port)
}
