// Handles one connection. A write gets its reply only once it's safely on disk, and a read sees
// only what's on disk.
import cores
import error
import net
import tasks
import server/auth_throttle
import server/config
import server/listener
import ./clock { desk_time }
import ./commands
import ./memory
import ./protocol
import ./purging
import ./queries
import ./replies { refusal, Refusal, Reply }
import ./saving
import ./state { database }

const max_line_size = 4_096
const editor_idle_timeout = 12h  // A console stays open for a whole shift.

pub const options: listener.Options = listener.Options {
  idle_timeout: 60s,
  shutdown_timeout: 4s,
  files_per_connection: 0,
}

pub fn handle_connection(edit connection: listener.Connection, editors: config.Tokens) {
  // A line is only carried out after a sign-in, and as that editor.
  claim before respond(_, _, name) { last sign_in returned some(signed_in) and signed_in == name }

  editor = sign_in(edit connection, editors) else return
  connection.send(Reply { summary: "hello {editor}, HELP lists the commands" }.encode())
  connection.idle_timeout = editor_idle_timeout
  loop {
    connection.mark_idle()  // A shutdown doesn't wait for a connection that is between requests.
    line = connection.read_line(max_line_size)
    if line.trim().is_empty() { continue }

    is_staying = respond(edit connection, line, editor) catch e {
      match e {
        Refusal(refused) => {
          connection.send(refused.encode())
          continue
        }
        listener.EndReason(reason) => fail reason
        tasks.CancelReason(_) => fail listener.EndReason.aborted
        error.Error(failure) => {
          // Any commands that were sent behind this one may depend on it, so they mustn't run.
          Log.line("can't save a change: {failure}")
          return connection.send(save_failure(failure).encode())
        }
      }
    }

    if not is_staying {
      return connection.send(Reply { summary: "goodbye" }.encode())
    }
  }
}

// Returns the editor's name. Anything but a good token ends the connection, since the client may be
// speaking some other protocol.
fn sign_in(edit connection: listener.Connection, editors: config.Tokens) -> Text? {
  connection.mark_idle()
  problem = match protocol.parse_login(connection.read_line(max_line_size)) {
    none => "begin with LOGIN token"
    some(token) => match auth_throttle.verify_token_text(connection.socket, token, editors) {
      :valid(editor) => return editor
      :invalid => "that token is wrong"
      :try_later => "there have been too many wrong tokens, so try again later"
    }
  }

  connection.send(refusal(:denied, problem).encode())
  none
}

// Sends the reply, or returns false if the editor has asked to leave.
fn respond(edit connection: listener.Connection, line: [u8], editor: Str) -> Bool {
  claim before queries.run(_, _, name, _) { name == editor }
  claim before commands.run(_, _, name, _) { name == editor }

  match protocol.parse(line, desk_time()) {
    :quit => return false
    :query(query) => memory.send_in_turn(edit connection, query, () => run_query(query, editor))
    :command(command) => connection.send(saving.run_command(command, editor).encode())
    :purge(age) => connection.send(purging.run(age).encode())
  }

  true
}

// A large page takes a while to work out, so other tasks run meanwhile.
fn run_query(query: protocol.Query, editor: Str) -> Text {
  // A query that held the state while it waited would keep old data in memory.
  (state, now) = (database.state(), desk_time())
  cores.compute(() => queries.run(state, query, editor, now).encode())
    else fail listener.EndReason.aborted
}

fn save_failure(failure: error.Error) -> Refusal {
  if failure.had_no_effect() {
    return refusal(:down, "that wasn't saved, so try again later")
  }

  refusal(:down, "that may or may not have been saved, so check before you try again")
}

// The listener calls this whenever a connection ends, unless handle_connection returned normally.
pub fn send_goodbye(socket: net.Conn, reason: listener.EndReason) {
  goodbye = match reason {
    :full => refusal(:full, "the desk is too busy, so try again later")
    :too_long => refusal(:usage, "a line can have at most {max_line_size} bytes")
    :draining | :idle | :stopped(_) | :closed | :aborted => return
  }

  _ = Net.write(socket, goodbye.encode())
}
