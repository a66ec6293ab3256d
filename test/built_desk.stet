// What the scripts in this folder share, to start the built server and talk to it. Each script
// starts in an empty folder, with the program's path in PROGRAM and a free port in PORT.
import exec
import net
import settings
import server/listener

pub const editor_count = 72

// Replies take a fraction of this, so only a change in complexity reaches it.
const slow_reply = 5s

fn server_port() -> net.Port { settings.port("PORT") else panic("PORT isn't set") }

fn token_of(editor: Int) -> Text { "a-token-for-this-test-{editor}" }

// Sends a line, and returns the reply.
pub fn send(edit connection: listener.Connection, line: Str) -> Text {
  connection.send("{line}\n")
  read_reply(edit connection)
}

pub fn read_reply(edit connection: listener.Connection) -> Text {
  var reply = ""
  while not reply.ends_with("\n\n") { reply.add("{connection.read_line(4_096).utf8_lossy()}\n") }

  reply
}

// The same, but the reply has to begin with `start`.
pub fn ask(edit connection: listener.Connection, line: Str, start: Str = "OK ") -> Text {
  reply = send(edit connection, line)
  if not reply.starts_with(start) { panic("{line} gave {reply.first_bytes(200)}") }
  reply
}

pub fn ask_timed(edit connection: listener.Connection, line: Str, start: Str = "OK ") -> Text {
  started = Clock.monotonic()
  reply = ask(edit connection, line, start)
  elapsed = Clock.monotonic() - started
  Console.line("{line} took {elapsed}")
  if elapsed > slow_reply { panic("that's too slow") }
  reply
}

pub fn rows(reply: Str) -> Text { reply.cut('\n').1 else panic("a reply has a status line") }

pub fn with_editor(work: fn(edit listener.Connection) fails listener.EndReason, editor: Int = 0) {
  socket = net.connect("127.0.0.1", server_port())
  var connection = listener.wrap_outgoing(socket.id(), 60s)
  _ = ask(edit connection, "LOGIN {token_of(editor)}")
  work(edit connection)
}

// Starts the server, does the work, and checks that the server then stops cleanly.
pub fn with_server<E>(memory: Str? = none, folder: Str = "data", work: fn() fails E) {
  server = start_server(memory, folder)
  work()
  if exec.stop(server, :term, 10s) is not :exited(0) { panic("the server didn't stop cleanly") }
}

// `memory` is a limit such as 64M.
pub fn start_server(memory: Str? = none, folder: Str = "data") -> exec.Child {
  port = server_port()
  program = Env.get("PROGRAM") else panic("PROGRAM isn't set")
  command = exec.any_program(program, ["--listen", "127.0.0.1:{port}", "--data", "{folder}"])
  tokens = List.filled_by(editor_count, editor => "e{editor}:{token_of(editor)}")
  var variables: List<exec.EnvVar> = [exec.any_env("EDITORS", tokens.join(","))]
  if memory is some(limit) { variables.push(exec.any_env("STET_MEMORY", limit)) }
  :started(server) = exec.start(command, exec.Start {
    output: :pipe,
    error: :inherit,
    settings: variables,
  }) else panic("the server didn't start")

  if Exec.stream(server, :output)?.next() is none { panic("the server didn't start") }
  server
}
