// Signing in, and what keeps a connection open or closes it.
import server/scenarios { checkpoint, count_writes_containing, wait, write_bytes }
import ./served_desk { run, send, sign_in, token_of, with_server }

with scenarios

test "nothing runs without a good token" {
  (first_line, message) = each(
    ("STORIES", "begin with LOGIN token"),
    ("WITHDRAW 0123456789abcdef-ann", "begin with LOGIN token"),
    ("LOGIN", "begin with LOGIN token"),
    ("LOGIN 0123456789abcdef-eve", "that token is wrong"),
  )
  with_server(() => {
    reply = write_bytes("stranger", "{first_line}\nFILE hoax : Hoax\n", 1s)
    expect reply.bytes() == "ERR denied {message}\n\n"
    expect reply.is_closed()

    sign_in("ann", "ann")
    expect send("ann", "STORIES") == "OK 0 of 0 stories"
  })
}

test "a token never reaches the log or the disk" {
  with_server(() => {
    since = checkpoint()
    expect send("stranger", "LOGIN {token_of("eve")}").starts_with("ERR denied")
    sign_in("ann", "ann")
    run("ann", ["FILE vote : Polls close", "DRAFT"])
    expect send("ann", "LOGIN {token_of("ann")}").starts_with("ERR unknown")

    expect count_writes_containing("Polls close") > 0
    for editor in ["ann", "eve"] {
      expect count_writes_containing(token_of(editor)) == 0
      expect since.places_reached(token_of(editor)) == []
    }
  })
}

test "an editor's console outlasts a typo and a long pause, until QUIT" {
  with_server(() => {
    sign_in("ann", "ann")
    expect send("ann", "\r\nHLEP\r").starts_with("ERR unknown")
    wait(2h, jumps: 4)
    help = send("ann", "help\r")
    for usage in [
      "STORIES [after=slug]",
      "CHANGES [in=live]",
      "MERGE [under=edition]",
      "LIFT [to=section.n [until=TIME]]",
    ] {
      expect help.contains("\n  {usage}\n")
    }

    reply = write_bytes("ann", "QUIT\n", 1s)
    expect reply.bytes() == "OK goodbye\n\n"
    expect reply.is_closed()
  })
}

test "a line that's too long closes the connection" {
  with_server(() => {
    sign_in("ann", "ann")
    reply = write_bytes("ann", "FILE a : {"x".repeat(5_000)}\n", 1s)
    expect reply.bytes() == "ERR usage a line can have at most 4096 bytes\n\n"
    expect reply.is_closed()
  })
}
