// What the scripts in this folder share, to start the built server and talk to it.
import exec
import net
import server/listener

pub const editor_count = 72

// Replies take a fraction of this, so only a change in complexity reaches it.
const slow_reply = 5s

fn token_of(editor: Int) -> Text { "a-token-for-this-test-{editor}" }

// These differ only at the end, which makes them slow to compare.
pub fn long_name(number: Int) -> Text { number.zero_pad(40) }

pub fn topics(first: Int) -> Text {
  List.filled_by(8, index => long_name(first + index)).join(",")
}

// What FILE takes for the largest story there can be, which is a day old.
pub fn large_story(number: Int) -> Text {
  "{long_name(number)} topics={topics(0)} picture=yes release=-1d : {"📰".repeat(200)}"
}

// Sends a line, and returns the reply.
pub fn send(edit connection: listener.Connection, line: Str) -> Text {
  connection.send("{line}\n")
  read_reply(edit connection)
}

pub fn read_reply(edit connection: listener.Connection) -> Text {
  var reply = ""
  while not reply.ends_with("\n\n") { reply.add("{connection.read_line(4_096).utf8_lossy()}\n") }

  reply
}

// The same, but the reply has to begin with `start`.
pub fn ask(edit connection: listener.Connection, line: Str, start: Str = "OK ") -> Text {
  reply = send(edit connection, line)
  if not reply.starts_with(start) { panic("{line} gave {reply.first_bytes(200)}") }
  reply
}

pub fn ask_timed(edit connection: listener.Connection, line: Str, start: Str = "OK ") -> Text {
  started = Clock.monotonic()
  reply = ask(edit connection, line, start)
  elapsed = Clock.monotonic() - started
  Console.line("{line} took {elapsed}")
  if elapsed > slow_reply { panic("that's too slow") }
  reply
}

pub fn rows(reply: Str) -> Text { reply.cut('\n').1 else panic("a reply has a status line") }

pub fn with_editor(
  port: net.Port,
  work: fn(edit listener.Connection) fails listener.EndReason,
  editor: Int = 0,
) {
  socket = net.connect("127.0.0.1", port)
  var connection = listener.wrap_outgoing(socket.id(), 60s)
  _ = ask(edit connection, "LOGIN {token_of(editor)}")
  work(edit connection)
}

pub fn start_server(
  port: net.Port,
  folder: Str = "data",
  more_settings: [exec.EnvVar] = [],
) -> exec.Child {
  program = Env.get("PROGRAM") else panic("PROGRAM isn't set")
  command = exec.any_program(program, ["--listen", "127.0.0.1:{port}", "--data", "{folder}"])
  tokens = List.filled_by(editor_count, editor => "e{editor}:{token_of(editor)}")
  editors = exec.any_env("EDITORS", tokens.join(","))
  :started(server) = exec.start(command, exec.Start {
    output: :pipe,
    error: :inherit,
    settings: [editors] + more_settings,
  }) else panic("the server didn't start")

  if Exec.stream(server, :output)?.next() is none { panic("the server didn't start") }
  server
}
