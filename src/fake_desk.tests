// A desk without a network or a disk, for the tests of each command.
import ./commands
import ./protocol
import ./purging
import ./queries
import ./replies { Reply }
import ./state { max_stories, State }

pub const noon = Moment.from_seconds(1_799_323_200)  // 2027-01-07T12:00:00Z

pub data Desk { state: State = State {}, now: Moment = noon }

// Handles a line as talk.stet does, and returns the reply without its final empty line.
pub fn Desk.send_as(edit self, editor: Str, line: Str) -> Text {
  var changed = copy @state
  reply = respond(edit changed, line, editor, @now) catch refused {
    return refused.encode().trim_end()
  }

  @state = changed
  reply.encode().trim_end()
}

// A line is Ann's unless a test names another editor.
pub fn Desk.send(edit self, line: Str) -> Text { @send_as("ann", line) }

fn respond(edit state: State, line: Str, editor: Str, now: Moment) -> Reply {
  match protocol.parse(line, now) {
    :quit => Reply { summary: "goodbye" }
    :query(query) => queries.run(state, query, editor, now)
    :command(command) => commands.run(edit state, command, editor, now)
    :purge(age) => {
      part = purging.remove_part(edit state, age, max_stories, now)
      purging.reply(part.count, part.stop)
    }
  }
}

// Sends a line whose reply is a page, and returns the slug in each slot, or - if it's empty.
pub fn Desk.slugs(edit self, line: Str) -> Text {
  reply = @send(line)
  expect reply.starts_with("OK ")
  reply.lines()[1..]
    .filter(row => not row.starts_with("  note: "))
    .map(row => row.words().list()[2])
    .join(" ")
}

// Returns the lines below a reply's status line, which has to begin with `status`. Each has single
// spaces between its words.
pub fn Desk.listed(edit self, line: Str, status: Str = "OK ") -> List<Text> {
  reply = @send(line)
  expect reply.starts_with(status)
  reply.lines()[1..].map(row => row.words().list().join(" "))
}

// Sends a line whose reply is a layout, and returns the lines about its pins.
pub fn Desk.pins(edit self, line: Str) -> List<Text> {
  @listed(line).filter(row => row.contains(" has "))
}

// Sends lines that all have to succeed.
pub fn Desk.run_as(edit self, editor: Str, lines: [Str]) {
  for line in lines { expect @send_as(editor, line).starts_with("OK ") }
}

pub fn Desk.run(edit self, lines: [Str]) { @run_as("ann", lines) }

pub fn desk_after(lines: [Str]) -> Desk {
  var desk = Desk {}
  desk.run(lines)
  desk
}
