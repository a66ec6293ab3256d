// These tests run the real main on a simulated network, disk and clock.
import server/scenarios { power_loss, start, write_bytes }

with scenarios

fn with_server(scenario: fn()) {
  scenarios.run(main, settings: ["--listen", "127.0.0.1:8090"], scenario)
}

// Sends a line on the named connection, which stays open. Returns the reply, which is empty if
// there wasn't one.
fn send(connection: Str, line: Str) -> Text {
  write_bytes(connection, "{line}\n", 10s).bytes().utf8_lossy().trim_end()
}

test "a filed story survives a power failure" {
  with_server(() => {
    expect send("before", "FILE vote : Polls close").starts_with("OK filed vote")

    power_loss()
    start([])
    expect send("after", "STORIES").starts_with("OK 1 of 1 story\n  vote  released")
  })
}

test "a line that's too long closes the connection" {
  with_server(() => {
    reply = write_bytes("ann", "FILE a : {"x".repeat(5_000)}\n", 1s)
    expect reply.bytes() == "ERR usage a line can have at most 4096 bytes\n\n"
    expect reply.is_closed()
  })
}
