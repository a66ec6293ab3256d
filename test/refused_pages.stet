// Gives the built server too little memory to work out a page from all of its stories, and checks
// that this costs an editor nothing but the page.
import tasks
import server/listener
import ./built_desk { ask, read_reply, with_editor, with_server }

const story_count = 6_000  // A page sets aside 36 MB for these.

// A page waits 30 s for memory, and other replies take a fraction of this.
const slow_reply = 10s

const page_queries: List<Text> = ["PAGE", "PREVIEW", "WHY s0", "WHY lead.1 in=draft"]
const other_queries: List<Text> = ["HELP", "STORIES", "LAYOUT", "LAYOUT in=draft", "CHANGES"]

fn ask_promptly(edit connection: listener.Connection, line: Str) {
  started = Clock.monotonic()
  _ = ask(edit connection, line)
  if Clock.monotonic() - started > slow_reply { panic("{line} had to wait") }
}

// The query is sent between two commands, before either has had its reply.
fn try_page_query(query: Str) {
  with_editor(connection => {
    ask_promptly(edit connection, "WITHDRAW s1\n{query}\nWITHDRAW s2")
    for start in ["ERR full ", "OK withdrew s2\n"] {
      reply = read_reply(edit connection)
      if not reply.starts_with(start) { panic("after {query} came {reply}") }
    }
  })
}

fn main() {
  with_server(memory: "32M", work: () => {
    with_editor(connection => {
      for number in 0..story_count { _ = ask(edit connection, "FILE s{number} : Story") }

      for line in ["DRAFT", "SECTION lead slots=text"] { _ = ask(edit connection, line) }

      for query in other_queries { ask_promptly(edit connection, query) }
    })

    _ = tasks.map(page_queries, query => try_page_query(query))
  })
}
