// What the tests share that run the real main, on a simulated network, disk and clock.
import server/scenarios { write_bytes }
import ./main
import ./newsroom { first_edition, quiet_day }

pub const other_editors: List<Text> = List.filled_by(20, number => "e{number}")

pub fn with_server(scenario: fn()) {
  names: List<Text> = ["ann", "bob"] + other_editors
  editors = "EDITORS={names.map(name => "{name}:{token_of(name)}").join(",")}"
  scenarios.run(main.main, settings: ["--listen", "127.0.0.1:8090", editors], scenario)
}

pub fn token_of(editor: Str) -> Text { "0123456789abcdef-{editor}" }

// ## Talking to the desk

// Sends a line on the named connection, which stays open. Returns the reply, which is empty if
// there wasn't one.
pub fn send(connection: Str, line: Str) -> Text {
  write_bytes(connection, "{line}\n", 10s).bytes().utf8_lossy().trim_end()
}

pub fn sign_in(connection: Str, editor: Str) {
  expect send(connection, "LOGIN {token_of(editor)}")
    == "OK hello {editor}, HELP lists the commands"
}

// Sends lines that all have to succeed.
pub fn run(connection: Str, lines: [Str]) {
  for line in lines { expect send(connection, line).starts_with("OK ") }
}

// Ann and Bob each sign in on a connection of that name, and she sends the lines.
pub fn start_from(lines: [Text]) {
  for editor in ["ann", "bob"] { sign_in(editor, editor) }

  for line in lines { run("ann", [line]) }
}

// Returns the slug in the first row of a reply that shows a page.
pub fn top_story(reply: Str) -> Text { reply.lines()[1].words().list()[2] }

// ## Two drafts to merge

// Ann and Bob have each edited a draft of edition 1, and Bob has published edition 2.
pub fn edit_apart() {
  start_from(first_edition)
  run("ann", ["DRAFT", "PIN top.2 essay", "SECTION top fresh=6h"])
  run("bob", ["DRAFT", "PIN top.3 rain", "SECTION top topics=politics", "PUBLISH"])
}

pub const anns_changes = "\n  set top fresh=6h\n  pin top.2 essay"

// ## Breaking news to lift

// Edition 1 is live, quake is breaking news, and Ann has a draft with one change.
pub fn break_quiet_day() {
  start_from(quiet_day)
  run("ann", ["DRAFT", "SECTION sport fresh=6h", "BREAKING quake"])
}

pub const lifted_to_top_2 =
  "OK quake is no longer breaking news, and is pinned at top.2 in edition 2\n"

// Returns the live edition and its page, and checks that Ann's draft is as she left it.
pub fn live_view(connection: Str) -> Text {
  edition = send(connection, "LAYOUT").lines()[0].trim_prefix("OK layout of ")
  page = send(connection, "PAGE").lines()[1..].map(row => {
    row.strip_prefix("  note: ").map(note => copy note) else row.words().list()[2..4].join(" ")
  })

  expect send(connection, "CHANGES") == "OK 1 change since edition 1\n  set sport fresh=6h"
  "{edition}: {page.join(", ")}"
}

pub const before_lift = "edition 1 by ann: quake breaking, budget pushed, rain pushed, cup filled, breaking news pushed essay off the page"
pub const after_lift = "edition 2 by bob: budget pinned, quake pinned, rain filled, cup filled"
