// Handles one connection. A write gets its reply only once it's safely on disk, and a read sees
// only what's on disk.
import cores
import error
import net
import server/auth_throttle
import server/config
import server/listener
import server/rules
import ./commands { Purging }
import ./protocol
import ./queries
import ./replies { refusal, Refusal, Reply }
import ./state { database, max_stories }
import ./stories { tick }

const max_line_size = 4_096
const editor_idle_timeout = 12h  // A console stays open for a whole shift.

const page_memory_per_story = 6_000  // WHY holds three copies of each story.
const purge_memory_per_story = 400   // The store holds each removal until the change is saved.
const max_purged_when_full = 1_000

// LIFT and PURGE need up to 11 MB to work out the largest page, and are killed if they can't have
// it. So the desk counts as full while it still has this much to spare.
const spare_memory = 12 << 20

pub const options: listener.Options = listener.Options {
  idle_timeout: 60s,
  shutdown_timeout: 4s,
  files_per_connection: 0,
}

pub fn handle_connection(edit connection: listener.Connection, editors: config.Tokens) {
  // A line is only carried out after a sign-in, and as that editor.
  claim before respond(_, _, name) { last sign_in returned some(signed_in) and signed_in == name }

  editor = sign_in(edit connection, editors) else return
  connection.send(Reply { summary: "hello {editor}, HELP lists the commands" }.encode())
  connection.idle_timeout = editor_idle_timeout
  loop {
    connection.mark_idle()  // A shutdown doesn't wait for a connection that is between requests.
    line = connection.read_line(max_line_size)
    if line.trim().is_empty() { continue }

    reply = respond(edit connection, line, editor) catch e {
      match e {
        Refusal(refused) => {
          connection.send(refused.encode())
          continue
        }
        listener.EndReason(reason) => fail reason
        error.Error(failure) => {
          // Any commands that were sent behind this one may depend on it, so they mustn't run.
          Log.line("can't save a change: {failure}")
          return connection.send(save_failure(failure).encode())
        }
      }
    }

    answer = reply else return connection.send(Reply { summary: "goodbye" }.encode())
    connection.send(answer.encode())
  }
}

// Returns the editor's name. Anything but a good token ends the connection, since the client may be
// speaking some other protocol.
fn sign_in(edit connection: listener.Connection, editors: config.Tokens) -> Text? {
  connection.mark_idle()
  problem = match protocol.parse_login(connection.read_line(max_line_size)) {
    none => "begin with LOGIN token"
    some(token) => match auth_throttle.verify_token_text(connection.socket, token, editors) {
      :valid(editor) => return editor
      :invalid => "that token is wrong"
      :try_later => "there have been too many wrong tokens, so try again later"
    }
  }

  connection.send(refusal(:denied, problem).encode())
  none
}

// Returns none if the editor has asked to leave.
fn respond(edit connection: listener.Connection, line: [u8], editor: Str) -> Reply? {
  claim before queries.run(_, _, name, _) { name == editor }
  claim before commands.run(_, _, name, _, _) { name == editor }

  now = desk_time()
  match protocol.parse(line, now) {
    :quit => none
    :query(query) => run_query(edit connection, query, editor, now)
    :command(command) => run_command(command, editor)
  }
}

fn run_command(command: protocol.Command, editor: Str) -> Reply {
  if adds_data(command, editor) and not has_room() {
    fail refusal(:full, "the desk's memory is full, so PURGE some stories")
  }

  if command is :purge(_) { run_purge(command, editor) } else { save(command, editor).reply }
}

// A large purge takes several changes, and stops early if the disk is full.
fn run_purge(command: protocol.Command, editor: Str) -> Reply {
  purge_memory = database.state().stories.size() * purge_memory_per_story
  var purging = Purging {
    max_count: if has_room(purge_memory) { max_stories } else { max_purged_when_full },
  }

  var saved = save(command, editor, purging)
  while saved.needs_disk_check {
    purging.count += saved.removed
    saved = save(command, editor, purging) catch error.Error(failure) {
      if failure.had_no_effect() { break }
      fail failure
    }
  }

  saved.reply
}

data Saved { reply: Reply, removed: Int, needs_disk_check: Bool }

fn save(command: protocol.Command, editor: Str, purging: Purging = Purging {}) -> Saved {
  loop {
    if try_save(command, editor, purging) is some(saved) { return saved }

    // This checks the disk. It removes no row, so the store refuses it if that's full.
    database.change(rules.no_caller(), (state, _) => state.unchecked_removals = 0)
  }
}

// Returns none if the disk has to be checked first.
fn try_save(command: protocol.Command, editor: Str, purging: Purging) -> Saved? {
  database.change(rules.no_caller(), (state, tx) => {
    if command is :purge(_) | :publish(_) and state.needs_disk_check() { return none }

    // An editor has to be able to take a story down, or make room, however full the server is.
    if command is :withdraw(_) | :lift_breaking | :purge(_) { tx.allow_when_full() }
    before = state.stories.size()
    reply = commands.run(edit state, command, editor, desk_time(), purging)
    Saved {
      reply,
      removed: before - state.stories.size(),
      needs_disk_check: state.needs_disk_check(),
    }
  })
}

fn has_room(bytes: Int = 0) -> Bool { config.has_memory_for_growth(spare_memory + bytes) }

// Publishing only moves a layout, and there's never more than one breaking story.
fn adds_data(command: protocol.Command, editor: Str) -> Bool {
  match command {
    :file(_, _, _) | :edit_draft(:set_section(_, _) | :pin(_, _, _)) | :merge(_) => true
    :lift_and_pin(_, _) => true
    :amend(_, headline, details) => headline is not none or details.topics is not none
    :open_draft => not database.state().drafts.has(editor)
    :withdraw(_) | :purge(_) | :edit_draft(:drop_section(_) | :unpin(_)) | :discard_draft => false
    :publish(_) | :start_breaking(_) | :lift_breaking => false
  }
}

// A large page takes a while to work out, and breaking news mustn't wait behind previews.
fn run_query(
  edit connection: listener.Connection,
  query: protocol.Query,
  editor: Str,
  now: Moment,
) -> Reply {
  state = database.state()
  if query is :page(_, _) | :why(_, _, _) {
    connection.flush()  // Earlier replies mustn't wait for this one.
    connection.reserve_memory(state.stories.size() * page_memory_per_story) catch :full {
      fail refusal(:full, "there's no memory for a page, so try again later or PURGE some stories")
    }
  }

  cores.compute(() => queries.run(state, query, editor, now)) else fail listener.EndReason.aborted
}

// Rounding down means that no story is released early. A change reads this too, and not `tx.now`,
// which stands still when the clock is set back a little. It could then confirm breaking news that
// no page would show.
fn desk_time() -> Moment { Clock.now().round_down(tick) }

fn save_failure(failure: error.Error) -> Refusal {
  if failure.had_no_effect() {
    return refusal(:down, "that wasn't saved, so try again later")
  }

  refusal(:down, "that may or may not have been saved, so check before you try again")
}

// The listener calls this whenever a connection ends, unless handle_connection returned normally.
pub fn send_goodbye(socket: net.Conn, reason: listener.EndReason) {
  goodbye = match reason {
    :full => refusal(:full, "the desk is too busy, so try again later")
    :too_long => refusal(:usage, "a line can have at most {max_line_size} bytes")
    :draining | :idle | :stopped(_) | :closed | :aborted => return
  }

  _ = Net.write(socket, goodbye.encode())
}
