// Handles one connection. A write gets its reply only once it's safely on disk, and a read sees
// only what's on disk.
import cores
import error
import net
import semaphore { with_permit }
import tasks
import server/auth_throttle
import server/config
import server/listener
import server/rules
import ./commands { Purging }
import ./disk
import ./memory { has_room, Spare }
import ./protocol
import ./queries
import ./replies { refusal, Refusal, Reply }
import ./state { database }
import ./stories { tick }

const max_line_size = 4_096
const editor_idle_timeout = 12h  // A console stays open for a whole shift.

pub const options: listener.Options = listener.Options {
  idle_timeout: 60s,
  shutdown_timeout: 4s,
  files_per_connection: 0,
}

pub fn handle_connection(edit connection: listener.Connection, editors: config.Tokens) {
  // A line is only carried out after a sign-in, and as that editor.
  claim before respond(_, _, name) { last sign_in returned some(signed_in) and signed_in == name }

  editor = sign_in(edit connection, editors) else return
  connection.send(Reply { summary: "hello {editor}, HELP lists the commands" }.encode())
  connection.idle_timeout = editor_idle_timeout
  loop {
    connection.mark_idle()  // A shutdown doesn't wait for a connection that is between requests.
    line = connection.read_line(max_line_size)
    if line.trim().is_empty() { continue }

    is_staying = respond(edit connection, line, editor) catch e {
      match e {
        Refusal(refused) => {
          connection.send(refused.encode())
          continue
        }
        listener.EndReason(reason) => fail reason
        tasks.CancelReason(_) => fail listener.EndReason.aborted
        error.Error(failure) => {
          // Any commands that were sent behind this one may depend on it, so they mustn't run.
          Log.line("can't save a change: {failure}")
          return connection.send(save_failure(failure).encode())
        }
      }
    }

    if not is_staying {
      return connection.send(Reply { summary: "goodbye" }.encode())
    }
  }
}

// Returns the editor's name. Anything but a good token ends the connection, since the client may be
// speaking some other protocol.
fn sign_in(edit connection: listener.Connection, editors: config.Tokens) -> Text? {
  connection.mark_idle()
  problem = match protocol.parse_login(connection.read_line(max_line_size)) {
    none => "begin with LOGIN token"
    some(token) => match auth_throttle.verify_token_text(connection.socket, token, editors) {
      :valid(editor) => return editor
      :invalid => "that token is wrong"
      :try_later => "there have been too many wrong tokens, so try again later"
    }
  }

  connection.send(refusal(:denied, problem).encode())
  none
}

// Sends the reply, or returns false if the editor has asked to leave.
fn respond(edit connection: listener.Connection, line: [u8], editor: Str) -> Bool {
  claim before queries.run(_, _, name, _) { name == editor }
  claim before commands.run(_, _, name, _, _) { name == editor }

  match protocol.parse(line, desk_time()) {
    :quit => return false
    :query(query) => memory.send_in_turn(edit connection, query, () => run_query(query, editor))
    :command(command) => connection.send(run_command(command, editor).encode())
  }

  true
}

// ## Commands

fn run_command(command: protocol.Command, editor: Str) -> Reply {
  if adds_data(command, editor) and not has_room() {
    fail refusal(:full, "the desk's memory is full, so PURGE some stories")
  }

  if command is :purge(_) { run_purge(command, editor) } else { save(command, editor).reply }
}

// A large purge takes several changes, and stops early if the disk is full.
fn run_purge(command: protocol.Command, editor: Str) -> Reply {
  var purging = Purging { max_count: memory.purge_limit() }
  var saved = save(command, editor, purging)
  while saved.needs_disk_check {
    purging.count += saved.removed
    saved = save(command, editor, purging) catch error.Error(failure) {
      if failure.had_no_effect() { break }
      fail failure
    }
  }

  saved.reply
}

data Saved { reply: Reply, removed: Int, needs_disk_check: Bool }

fn save(command: protocol.Command, editor: Str, purging: Purging = Purging {}) -> Saved {
  loop {
    attempt = if needs_spare_memory(command) {
      with_permit(Spare, () => try_save(command, editor, purging))
    } else {
      try_save(command, editor, purging)
    }

    if attempt is some(saved) { return saved }
    disk.check()
  }
}

// Returns none if the disk has to be checked first.
fn try_save(command: protocol.Command, editor: Str, purging: Purging) -> Saved? {
  database.change(rules.no_caller(), (state, tx) => {
    if command is :purge(_) | :publish(_) and disk.is_check_due(state) { return none }

    // An editor has to be able to take a story down, or make room, however full the server is.
    if command is :withdraw(_) | :lift_breaking | :purge(_) { tx.allow_when_full() }
    before = state.stories.size()
    reply = commands.run(edit state, command, editor, desk_time(), purging)
    Saved {
      reply,
      removed: before - state.stories.size(),
      needs_disk_check: disk.is_check_due(state),
    }
  })
}

// These print or work out a page, apart from WITHDRAW, which mustn't be killed either.
fn needs_spare_memory(command: protocol.Command) -> Bool {
  command is :withdraw(_) | :purge(_) | :start_breaking(_) | :lift_breaking | :lift_and_pin(_, _)
}

// Publishing only moves a layout, and there's never more than one breaking story.
fn adds_data(command: protocol.Command, editor: Str) -> Bool {
  match command {
    :file(_, _, _) | :edit_draft(:set_section(_, _) | :pin(_, _, _)) | :merge(_) => true
    :lift_and_pin(_, _) => true
    :amend(_, headline, details) => headline is not none or details.topics is not none
    :open_draft => not database.state().drafts.has(editor)
    :withdraw(_) | :purge(_) | :edit_draft(:drop_section(_) | :unpin(_)) | :discard_draft => false
    :publish(_) | :start_breaking(_) | :lift_breaking => false
  }
}

// ## Queries

// A large page takes a while to work out, so other tasks run meanwhile.
fn run_query(query: protocol.Query, editor: Str) -> Text {
  // A query that held the state while it waited would keep old data in memory.
  (state, now) = (database.state(), desk_time())
  cores.compute(() => queries.run(state, query, editor, now).encode())
    else fail listener.EndReason.aborted
}

// ## Time and failures

// Rounding down means that no story is released early. A change reads this too, and not `tx.now`,
// which stands still when the clock is set back a little. It could then confirm breaking news that
// no page would show.
fn desk_time() -> Moment { Clock.now().round_down(tick) }

fn save_failure(failure: error.Error) -> Refusal {
  if failure.had_no_effect() {
    return refusal(:down, "that wasn't saved, so try again later")
  }

  refusal(:down, "that may or may not have been saved, so check before you try again")
}

// The listener calls this whenever a connection ends, unless handle_connection returned normally.
pub fn send_goodbye(socket: net.Conn, reason: listener.EndReason) {
  goodbye = match reason {
    :full => refusal(:full, "the desk is too busy, so try again later")
    :too_long => refusal(:usage, "a line can have at most {max_line_size} bytes")
    :draining | :idle | :stopped(_) | :closed | :aborted => return
  }

  _ = Net.write(socket, goodbye.encode())
}
