// Fills the built server's memory with stories, and checks that an editor can still lift breaking
// news, withdraw a story and make room, whatever the size of the page. A scene can't show this,
// since it has no memory limit.
import server/listener
import ./built_desk { ask, rows, send, with_editor, with_server }
import ./large_data {
  draft_large_page, fill_memory, large_story, long_name, memory_is_full, slots_per_section,
}

const memory_limit = "32M"  // This holds about 6,000 of the largest stories.
const small_story_count = 15_000

// Memory can be filled with new stories, or by making small ones larger.
type Growth = filing | amending

// Returns how many stories were filed.
fn grow_until_full(edit connection: listener.Connection, growth: Growth) -> Int {
  if growth is :filing { return fill_memory(edit connection) }

  for number in 0..small_story_count {
    _ = ask(edit connection, "FILE {long_name(number)} release=-1d : Small")
  }

  _ = fill_memory(edit connection, "AMEND")
  small_story_count
}

// Below a small lead, the page has `section_count` sections of the kind that takes the most memory.
fn publish_page(edit connection: listener.Connection, section_count: Int) {
  for line in [
    "FILE essay : Essay",
    "FILE hoax : Hoax",
    "FILE quake : Quake",
    "DRAFT",
    "SECTION lead slots=text,text",
    "PIN lead.1 essay",
  ] {
    _ = ask(edit connection, line)
  }

  draft_large_page(edit connection, section_count, section_count * slots_per_section, :tomorrow)
  for line in ["PUBLISH", "BREAKING quake"] { _ = ask(edit connection, line) }
}

fn try_full_desk(section_count: Int, growth: Growth) {
  with_server(memory_limit, folder: "{growth.name}-{section_count}", work: () => {
    var filed = 0
    with_editor(connection => {
      publish_page(edit connection, section_count)
      filed = grow_until_full(edit connection, growth)
    })

    with_editor(connection => {
      _ = ask(edit connection, "AMEND hoax release=+1h")
      _ = ask(edit connection, "BREAKING quake")
      _ = ask(edit connection, "LIFT to=lead.2", memory_is_full)
      _ = ask(edit connection, "WITHDRAW hoax", "OK withdrew hoax\n")
      page = rows(ask(edit connection, "LIFT", "OK quake is no longer breaking news\n"))
      lead = page.lines().first_items(2).map(row => row.words().list().join(" "))
      if lead != ["lead.1 text essay pinned Essay", "lead.2 text quake filled Quake"] {
        panic("the page wasn't restored")
      }

      var purges = 1
      while ask(edit connection, "PURGE 1h").contains("PURGE again") {
        purges += 1
        if purges > filed / 1_000 + 1 { panic("the purges aren't getting anywhere") }
      }

      Console.line("memory held {filed} stories, and {purges} purges removed them")
      kept = 2 + 2 * section_count * slots_per_section
      _ = ask(edit connection, "STORIES", "OK {min(kept, 100)} of {kept.with_commas()} stories")
      if rows(ask(edit connection, "PAGE")) != page { panic("the purges changed the page") }
      _ = ask(edit connection, "FILE {large_story(filed)}")
    })
  })
}

// Lifts to a slot as memory fills, so that the last lifts only just have room. Each has to be
// answered, and the one that's refused has to leave the news breaking.
fn lift_until_full(edit connection: listener.Connection) {
  publish_page(edit connection, 29)
  var filed = 0
  loop {
    reply = send(edit connection, "LIFT to=lead.2")
    if reply.starts_with(memory_is_full) { break }
    if not reply.starts_with("OK ") { panic("a lift gave {reply}") }

    _ = ask(edit connection, "BREAKING quake")
    for number in filed..filed + 200 { _ = send(edit connection, "FILE {large_story(number)}") }

    filed += 200
  }

  if filed == 0 { panic("there was never room to lift") }
  _ = ask(edit connection, "LIFT", "OK quake is no longer breaking news\n")
}

fn main() {
  for section_count in [0, 1, 10, 29] { try_full_desk(section_count, :filing) }

  try_full_desk(29, :amending)
  with_server(memory_limit, folder: "lifting", work: () => {
    with_editor(connection => lift_until_full(edit connection))
  })
}
