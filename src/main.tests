// These tests run the real main on a simulated network, disk and clock.
import server/scenarios { power_loss, start, wait, write_bytes }

with scenarios

fn with_server(scenario: fn()) {
  editors = "EDITORS=ann:{token_of("ann")},bo:{token_of("bo")}"
  scenarios.run(main, settings: ["--listen", "127.0.0.1:8090", editors], scenario)
}

fn token_of(editor: Str) -> Text { "0123456789abcdef-{editor}" }

// Sends a line on the named connection, which stays open. Returns the reply, which is empty if
// there wasn't one.
fn send(connection: Str, line: Str) -> Text {
  write_bytes(connection, "{line}\n", 10s).bytes().utf8_lossy().trim_end()
}

fn sign_in(connection: Str, editor: Str) {
  expect send(connection, "LOGIN {token_of(editor)}")
    == "OK hello {editor}, HELP lists the commands"
}

test "nothing runs without a good token" {
  (first_line, message) = each(
    ("STORIES", "begin with LOGIN token"),
    ("LOGIN", "begin with LOGIN token"),
    ("LOGIN 0123456789abcdef-eve", "that token is wrong"),
  )
  with_server(() => {
    reply = write_bytes("stranger", "{first_line}\nFILE hoax : Hoax\n", 1s)
    expect reply.bytes() == "ERR denied {message}\n\n"
    expect reply.is_closed()

    sign_in("ann", "ann")
    expect send("ann", "STORIES") == "OK 0 of 0 stories"
  })
}

test "an editor's console outlasts a typo and a long pause, until QUIT" {
  with_server(() => {
    sign_in("ann", "ann")
    expect send("ann", "\r\nHLEP\r").starts_with("ERR unknown")
    wait(2h, jumps: 4)
    expect send("ann", "help\r").contains("\n  STORIES [after=slug]\n")

    reply = write_bytes("ann", "QUIT\n", 1s)
    expect reply.bytes() == "OK goodbye\n\n"
    expect reply.is_closed()
  })
}

test "a filed story survives a power failure" {
  with_server(() => {
    sign_in("before", "ann")
    expect send("before", "FILE vote : Polls close").starts_with("OK filed vote")

    power_loss()
    start([])
    sign_in("after", "bo")
    expect send("after", "STORIES").starts_with("OK 1 of 1 story\n  vote  released")
  })
}

test "a line that's too long closes the connection" {
  with_server(() => {
    sign_in("ann", "ann")
    reply = write_bytes("ann", "FILE a : {"x".repeat(5_000)}\n", 1s)
    expect reply.bytes() == "ERR usage a line can have at most 4096 bytes\n\n"
    expect reply.is_closed()
  })
}
