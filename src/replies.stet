// What the desk sends back: a status line, any further lines indented, and then an empty line.
import time
import unicode

pub data Reply { summary: Text, lines: List<Text> = [] }

// The word after ERR, for scripts to go by.
pub type Code =
  | denied      // The editor hasn't signed in.
  | unknown     // There's no such command.
  | usage       // The command's arguments are malformed.
  | missing     // It names something that doesn't exist.
  | exists      // The name is taken.
  | withdrawn   // The story has been withdrawn.
  | no_draft    // The editor has no draft open.
  | stale       // The editor may not have seen the live edition, or the draft is too old to merge.
  | clash       // Some of the draft's changes can't be merged with the live layout.
  | past        // The time has already gone by.
  | pinned      // The change would remove a slot that has a pin, or a lift wouldn't restore a pin.
  | no_picture  // The slot needs a picture, and the story has none.
  | embargoed   // The story won't have been released in time.
  | full        // One of the desk's limits has been reached.
  | down        // The change couldn't be saved, or may not have been.

pub data Refusal { code: Code, message: Text, lines: List<Text> = [] }

pub fn refusal(code: Code, message: Str) -> Refusal { Refusal { code, message } }

pub fn Reply.encode(self) -> Text { encode_lines("OK {@summary}", @lines) }

pub fn Refusal.encode(self) -> Text { encode_lines("ERR {@code.name} {@message}", @lines) }

fn encode_lines(status: Str, lines: [Text]) -> Text {
  var text = "{status}\n"
  for line in lines { text.add("  {line}\n") }

  text + "\n"
}

pub fn columns(rows: [List<Text>]) -> List<Text> {
  unicode.format_table(rows, []).lines().map(line => copy line)
}

pub fn time_text(moment: Moment) -> Text { time.format(moment).replace(".000Z", "Z") }
