// These tests run the real main on a simulated network, disk and clock.
import tasks
import server/scenarios {
  checkpoint, count_writes_containing, kill, main_host, move_clock, power_loss, set_disk_fault,
  start, wait, write_bytes, write_bytes_until,
}
import ./newsroom { first_edition, quiet_day }

with scenarios

const other_editors: List<Text> = List.filled_by(20, number => "e{number}")

fn with_server(scenario: fn()) {
  names: List<Text> = ["ann", "bob"] + other_editors
  editors = "EDITORS={names.map(name => "{name}:{token_of(name)}").join(",")}"
  scenarios.run(main, settings: ["--listen", "127.0.0.1:8090", editors], scenario)
}

fn token_of(editor: Str) -> Text { "0123456789abcdef-{editor}" }

// Sends a line on the named connection, which stays open. Returns the reply, which is empty if
// there wasn't one.
fn send(connection: Str, line: Str) -> Text {
  write_bytes(connection, "{line}\n", 10s).bytes().utf8_lossy().trim_end()
}

fn sign_in(connection: Str, editor: Str) {
  expect send(connection, "LOGIN {token_of(editor)}")
    == "OK hello {editor}, HELP lists the commands"
}

fn run(connection: Str, lines: [Str]) {
  for line in lines { expect send(connection, line).starts_with("OK ") }
}

test "nothing runs without a good token" {
  (first_line, message) = each(
    ("STORIES", "begin with LOGIN token"),
    ("WITHDRAW 0123456789abcdef-ann", "begin with LOGIN token"),
    ("LOGIN", "begin with LOGIN token"),
    ("LOGIN 0123456789abcdef-eve", "that token is wrong"),
  )
  with_server(() => {
    reply = write_bytes("stranger", "{first_line}\nFILE hoax : Hoax\n", 1s)
    expect reply.bytes() == "ERR denied {message}\n\n"
    expect reply.is_closed()

    sign_in("ann", "ann")
    expect send("ann", "STORIES") == "OK 0 of 0 stories"
  })
}

test "a token never reaches the log or the disk" {
  with_server(() => {
    since = checkpoint()
    expect send("stranger", "LOGIN {token_of("eve")}").starts_with("ERR denied")
    sign_in("ann", "ann")
    run("ann", ["FILE vote : Polls close", "DRAFT"])
    expect send("ann", "LOGIN {token_of("ann")}").starts_with("ERR unknown")

    expect count_writes_containing("Polls close") > 0
    for editor in ["ann", "eve"] {
      expect count_writes_containing(token_of(editor)) == 0
      expect since.places_reached(token_of(editor)) == []
    }
  })
}

test "an editor's console outlasts a typo and a long pause, until QUIT" {
  with_server(() => {
    sign_in("ann", "ann")
    expect send("ann", "\r\nHLEP\r").starts_with("ERR unknown")
    wait(2h, jumps: 4)
    help = send("ann", "help\r")
    for usage in [
      "STORIES [after=slug]",
      "CHANGES [in=live]",
      "MERGE [under=edition]",
      "LIFT [to=section.n [until=TIME]]",
    ] {
      expect help.contains("\n  {usage}\n")
    }

    reply = write_bytes("ann", "QUIT\n", 1s)
    expect reply.bytes() == "OK goodbye\n\n"
    expect reply.is_closed()
  })
}

test "a filed story survives a power failure" {
  with_server(() => {
    sign_in("before", "ann")
    expect send("before", "FILE vote : Polls close").starts_with("OK filed vote")

    power_loss()
    start([])
    sign_in("after", "bob")
    expect send("after", "STORIES").starts_with("OK 1 of 1 story\n  vote  released")
  })
}

// Returns all that Ann can see of the stored data.
fn everything_seen(connection: Str) -> List<Text> {
  sign_in(connection, "ann")
  ["STORIES", "LAYOUT", "LAYOUT in=draft", "WHY quake 2027-03-02T00:00:00Z"].map(
    line => send(connection, line)
  )
}

test "whatever a command confirms survives a power failure" {
  line = each(
    "FILE vote topics=uk picture=yes priority=8 release=2027-03-05T10:00:00.250Z : Polls close",
    "AMEND essay priority=1 : Longer read",
    "WITHDRAW quake",
    "PURGE 1d",
    "SECTION sport slots=picture topics=sport fresh=90m position=1",
    "DROP arts",
    "PIN lead.2 quake until=+2d",
    "UNPIN lead.1",
    "PUBLISH",
    "DISCARD",
    "BREAKING essay",
    "LIFT",
  )
  with_server(() => {
    sign_in("ann", "ann")
    run("ann", ["FILE essay : Long read", "FILE quake : Quake", "FILE old release=-9d : Old"])
    run("ann", ["DRAFT", "SECTION lead slots=text,text", "PIN lead.1 essay", "PUBLISH"])
    run("ann", ["BREAKING quake", "DRAFT", "SECTION arts slots=text"])
    before = everything_seen("before")
    run("ann", [line])
    confirmed = everything_seen("confirmed")
    expect confirmed != before

    power_loss()
    start([])
    expect everything_seen("after") == confirmed
  })
}

test "a line that's too long closes the connection" {
  with_server(() => {
    sign_in("ann", "ann")
    reply = write_bytes("ann", "FILE a : {"x".repeat(5_000)}\n", 1s)
    expect reply.bytes() == "ERR usage a line can have at most 4096 bytes\n\n"
    expect reply.is_closed()
  })
}

test "when two editors publish at once, one is refused and keeps their draft" {
  with_server(() => {
    editors = ["ann", "bob"]
    for editor in editors {
      sign_in(editor, editor)
      run(editor, ["DRAFT", "SECTION {editor} slots=text"])
    }

    replies = simulate(only: [], () => tasks.map(editors, editor => send(editor, "PUBLISH")))
    winner = replies.find("OK published edition 1") else panic("nobody published")
    loser = editors[1 - winner]
    expect replies[1 - winner].starts_with("ERR stale")
    expect send(loser, "LAYOUT").contains("\n  {editors[winner]}  slots=text")
    expect send(loser, "LAYOUT in=draft").contains("\n  {loser}  slots=text")
  })
}

test "a change that can't be saved isn't seen, and the commands behind it don't run" {
  with_server(() => {
    sign_in("ann", "ann")
    run("ann", ["DRAFT"])
    set_disk_fault(:full)
    reply = write_bytes("ann", "SECTION lead slots=text\nPUBLISH\n", 10s)
    expect reply.bytes() == "ERR down that wasn't saved, so try again later\n\n"
    expect reply.is_closed()

    set_disk_fault(:ok)
    sign_in("again", "ann")
    expect send("again", "DRAFT") == "OK resumed your draft of edition 0"
  })
}

// This runs many times, with a crash, a power loss or a bad disk at each step in turn.
test "whatever fails, a draft is either published or still open, and a confirmed edition is kept" {
  with_server(() => {
    sign_in("before", "ann")
    run("before", ["DRAFT", "SECTION lead slots=text"])
    reply = simulate(() => send("before", "PUBLISH"))

    // A PUBLISH that got no reply may still be on its way to a slow disk, and could land between
    // the two queries below. Changes are saved in order, so a later one waits for it.
    sign_in("after", "ann")
    if reply == "" { run("after", ["FILE later : Later"]) }

    section = "\n  lead  slots=text  topics=  fresh=any"
    layouts = (send("after", "LAYOUT"), send("after", "LAYOUT in=draft"))
    was_saved = layouts.0 == "OK layout of edition 1 by ann{section}"
      and layouts.1.starts_with("ERR no_draft")
    was_dropped = layouts == ("OK layout of edition 0", "OK layout of your draft{section}")
    expect was_saved or (was_dropped and not reply.starts_with("OK"))
  })
}

test "breaking news survives a power failure, and so do the pins under it" {
  with_server(() => {
    sign_in("before", "ann")
    run("before", ["FILE a : A", "FILE quake : Quake", "DRAFT", "SECTION lead slots=text"])
    run("before", ["PIN lead.1 a", "PUBLISH", "BREAKING quake"])

    power_loss()
    start([])
    sign_in("after", "bob")
    expect send("after", "PAGE").contains("lead.1  text  quake  breaking")
    expect send("after", "LIFT")
      == "OK quake is no longer breaking news\n  lead.1  text  a  pinned  A"
  })
}

test "a story that's withdrawn as it's made breaking news doesn't stay on the page" {
  with_server(() => {
    for editor in ["ann", "bob"] { sign_in(editor, editor) }

    run("ann", ["FILE hoax : Hoax"])
    replies = simulate(
      only: [],
      () => tasks.all(() => send("ann", "BREAKING hoax"), () => send("bob", "WITHDRAW hoax")),
    )
    if replies.0.starts_with("OK") {
      expect replies.1 == "OK withdrew hoax, and lifted breaking news"
    } else {
      expect replies == ("ERR withdrawn hoax has been withdrawn", "OK withdrew hoax")
    }

    expect not send("ann", "PAGE").contains("hoax")
    expect send("ann", "LIFT") == "ERR missing there's no breaking news"
  })
}

test "a story that's pinned as it's purged is either kept or not pinned" {
  with_server(() => {
    for editor in ["ann", "bob"] { sign_in(editor, editor) }

    run("ann", ["FILE old release=-9d : Old", "DRAFT", "SECTION lead slots=text"])
    replies = simulate(
      only: [],
      () => tasks.all(() => send("ann", "PIN lead.1 old"), () => send("bob", "PURGE 1d")),
    )
    was_kept = replies == ("OK pinned old at lead.1", "OK purged 0 stories")
    expect was_kept or replies == ("ERR missing there's no story called old", "OK purged 1 story")
    expect send("ann", "PREVIEW").ends_with(if was_kept { "pinned  Old" } else { "empty" })
  })
}

// ## Merging

// Ann and Bob have each edited a draft of edition 1, and Bob has published edition 2.
fn edit_apart() {
  for editor in ["ann", "bob"] { sign_in(editor, editor) }

  for line in first_edition { run("ann", [line]) }

  run("ann", ["DRAFT", "PIN top.2 essay", "SECTION top fresh=6h"])
  run("bob", ["DRAFT", "PIN top.3 rain", "SECTION top topics=politics", "PUBLISH"])
}

const anns_changes = "\n  set top fresh=6h\n  pin top.2 essay"

fn publish_and_expect_both(connection: Str) {
  expect send(connection, "CHANGES") == "OK 2 changes since edition 2{anns_changes}"
  expect send(connection, "PUBLISH") == "OK published edition 3"
  expect send(connection, "LAYOUT") == """
    OK layout of edition 3 by ann
      top    slots=picture,text,text  topics=politics  fresh=6h
      sport  slots=picture,text       topics=          fresh=any
      arts   slots=text               topics=          fresh=any
      top.1 has budget pinned by ann
      top.2 has essay pinned by ann
      top.3 has rain pinned by bob
    """
}

test "a merge goes the same if the desk is restarted before it or after it" {
  (is_merged_first, is_power_cut) = (each(false, true), each(false, true))
  merged = "OK your draft now starts from edition 2"
  with_server(() => {
    edit_apart()
    if is_merged_first { expect send("ann", "MERGE") == merged }

    if is_power_cut { power_loss() } else { kill() }
    start([])
    sign_in("after", "ann")
    if not is_merged_first {
      expect send("after", "CHANGES") == "OK 2 changes since edition 1{anns_changes}"
      expect send("after", "PUBLISH").starts_with("ERR stale")
      expect send("after", "MERGE") == merged
    }

    publish_and_expect_both("after")
  })
}

// This runs many times, with a crash, a power loss or a bad disk at each step in turn.
test "whatever fails, a draft is merged wholly or not at all, and MERGE is safe to repeat" {
  with_server(() => {
    edit_apart()
    reply = simulate(() => send("ann", "MERGE"))

    sign_in("after", "ann")
    changes = send("after", "CHANGES")
    was_dropped = changes == "OK 2 changes since edition 1{anns_changes}"
    expect changes == "OK 2 changes since edition 2{anns_changes}"
      or (was_dropped and not reply.starts_with("OK"))
    run("after", ["MERGE"])
    publish_and_expect_both("after")
  })
}

test "an edition that's published during a merge is neither undone nor allowed to win unnamed" {
  with_server(() => {
    edit_apart()
    run("bob", ["DRAFT", "PIN top.2 cup"])
    replies = simulate(
      only: [],
      () => tasks.all(() => send("ann", "MERGE under=2"), () => send("bob", "PUBLISH")),
    )
    expect replies.1 == "OK published edition 3"
    expect replies.0 == "OK your draft now starts from edition 2"
      or replies.0 == "ERR stale edition 3 by bob is live, and not edition 2"

    expect send("ann", "PUBLISH").starts_with("ERR stale")
    expect send("ann", "MERGE").ends_with(" would drop\n  pin top.2 essay")
    expect send("ann", "MERGE under=3")
      == "OK your draft now starts from edition 3\n  dropped: pin top.2 essay"
  })
}

test "an edit that's made on another connection during a merge is kept" {
  with_server(() => {
    edit_apart()
    sign_in("other", "ann")
    _ = simulate(
      only: [],
      () => tasks.all(() => send("ann", "MERGE"), () => send("other", "UNPIN top.1")),
    )
    expect send("ann", "CHANGES") == "OK 3 changes since edition 2{anns_changes}\n  unpin budget"
  })
}

test "a pin that was taken off still clashes after its time is up and the desk is restarted" {
  (ann, bob, clash) = each(
    ("PIN top.2 flood", "UNPIN top.2", "pin top.2 flood"),
    ("UNPIN top.2", "PIN top.2 flood", "unpin flood"),
  )
  with_server(() => {
    for editor in ["ann", "bob"] { sign_in(editor, editor) }

    for line in quiet_day { run("ann", [line]) }

    run("ann", ["DRAFT", "PIN top.2 flood until=+1m", "PUBLISH", "DRAFT", ann])
    run("bob", ["DRAFT", bob, "PUBLISH"])
    kill()
    start([])
    wait(2m)
    sign_in("after", "ann")
    expect send("after", "MERGE").ends_with(" would drop\n  {clash}")
  })
}

test "pins that were taken off and renewed by a lift are both remembered after a restart" {
  with_server(() => {
    for editor in ["ann", "bob"] { sign_in(editor, editor) }

    for line in quiet_day { run("ann", [line]) }

    run("bob", ["DRAFT", "PIN top.2 quake", "PIN top.3 flood until=+3s", "PUBLISH"])
    run("ann", ["DRAFT", "UNPIN top.2", "PIN top.3 flood"])
    run("bob", ["DRAFT", "UNPIN top.3", "PUBLISH", "BREAKING quake", "LIFT to=top.2"])
    wait(4s)
    kill()
    start([])
    sign_in("after", "ann")
    expect send("after", "CHANGES in=live")
      == "OK 2 changes since edition 2\n  pin top.2 quake\n  unpin flood"
    merge = send("after", "MERGE")
    expect merge.starts_with("ERR clash ")
    expect merge.ends_with(" would drop\n  pin top.3 flood\n  unpin quake")
  })
}

// ## Lifting to a slot

// Edition 1 is live, quake is breaking news, and Ann has a draft with one change.
fn break_quiet_day() {
  for editor in ["ann", "bob"] { sign_in(editor, editor) }

  for line in quiet_day { run("ann", [line]) }

  run("ann", ["DRAFT", "SECTION sport fresh=6h", "BREAKING quake"])
}

const lifted_to_top_2 = "OK quake is no longer breaking news, and is pinned at top.2 in edition 2\n"

// Returns the live edition and its page, and checks that Ann's draft is as she left it.
fn live_view(connection: Str) -> Text {
  edition = send(connection, "LAYOUT").lines()[0].trim_prefix("OK layout of ")
  page = send(connection, "PAGE").lines()[1..].map(row => {
    row.strip_prefix("  note: ").map(note => copy note) else row.words().list()[2..4].join(" ")
  })

  expect send(connection, "CHANGES") == "OK 1 change since edition 1\n  set sport fresh=6h"
  "{edition}: {page.join(", ")}"
}

const before_lift = "edition 1 by ann: quake breaking, budget pushed, rain pushed, cup filled, breaking news pushed essay off the page"
const after_lift = "edition 2 by bob: budget pinned, quake pinned, rain filled, cup filled"

test "a lift to a slot is the same after a restart" {
  is_power_cut = each(false, true)
  with_server(() => {
    break_quiet_day()
    expect send("bob", "LIFT to=top.2").starts_with(lifted_to_top_2)
    layout = send("bob", "LAYOUT")
    expect layout.ends_with("\n  top.2 has quake pinned by bob")

    if is_power_cut { power_loss() } else { kill() }
    start([])
    sign_in("after", "ann")
    expect live_view("after") == after_lift
    expect send("after", "LAYOUT") == layout
    expect send("after", "LIFT") == "ERR missing there's no breaking news"
  })
}

test "a pin that a lift renewed still clashes with an older draft after a restart" {
  with_server(() => {
    break_quiet_day()
    run("bob", ["DRAFT", "PIN top.2 quake", "PUBLISH"])
    run("ann", ["MERGE", "PIN top.2 rain"])
    run("bob", ["LIFT to=top.2"])
    kill()
    start([])
    sign_in("after", "ann")
    expect send("after", "CHANGES in=live") == "OK 1 change since edition 2\n  pin top.2 quake"
    expect send("after", "MERGE").ends_with(" would drop\n  pin top.2 rain\n  unpin quake")
  })
}

// This runs many times, with a crash, a power loss or a bad disk at each step in turn.
test "whatever fails, the lift and the pin happen together or not at all" {
  with_server(() => {
    break_quiet_day()
    reply = simulate(() => send("bob", "LIFT to=top.2"))

    // Changes are saved in order, so this waits for a LIFT that's still on its way to the disk.
    sign_in("after", "ann")
    if reply == "" { run("after", ["WITHDRAW flood"]) }

    view = live_view("after")
    expect view == after_lift or (view == before_lift and not reply.starts_with("OK"))
  })
}

test "when two editors lift to different slots at once, one is refused" {
  with_server(() => {
    break_quiet_day()
    replies = simulate(
      only: [],
      () => tasks.all(() => send("ann", "LIFT to=top.3"), () => send("bob", "LIFT to=top.2")),
    )
    if replies.1.starts_with(lifted_to_top_2) {
      expect replies.0 == "ERR missing there's no breaking news"
      expect live_view("ann") == after_lift
    } else {
      expect replies.1 == "ERR missing there's no breaking news"
      expect live_view("ann")
        == "edition 2 by ann: budget pinned, rain filled, quake pinned, cup filled"
    }
  })
}

test "a pin that's published during a lift to its slot is neither lost nor allowed to win unseen" {
  with_server(() => {
    break_quiet_day()
    run("ann", ["PIN top.2 essay"])
    replies = simulate(
      only: [],
      () => tasks.all(() => send("ann", "PUBLISH"), () => send("bob", "LIFT to=top.2")),
    )
    if replies.0 == "OK published edition 2" {
      expect replies.1 == "ERR pinned top.2 has essay pinned by ann, which lifting has to restore"
      expect send("bob", "LIFT").contains("top.2    text     essay   pinned")
    } else {
      expect replies.0.starts_with("ERR stale ") and replies.1.starts_with(lifted_to_top_2)
      expect send("ann", "MERGE").ends_with(" would drop\n  pin top.2 essay")
    }
  })
}

test "on a full disk, a lift to a slot changes nothing, and a plain LIFT still works" {
  with_server(() => {
    break_quiet_day()
    main_host().edit_disk(disk => { disk.free_bytes = 0 })
    expect send("bob", "LIFT to=top.2") == "ERR down that wasn't saved, so try again later"
    expect live_view("ann") == before_lift

    run("ann", ["LIFT"])
    expect live_view("ann")
      == "edition 1 by ann: budget pinned, rain filled, essay filled, cup filled"
  })
}

// ## The server's own clock

const one_o_clock = Moment.from_seconds(1_803_906_000)  // 2027-03-01T13:00:00Z

// A line that's sent next is handled a few milliseconds after this time.
fn set_clock(to: Moment) { move_clock(to - Moment.from_ms(checkpoint().at)) }

// Returns the slug in the first row of a reply that shows a page.
fn top_story(reply: Str) -> Text { reply.lines()[1].words().list()[2] }

const offsets_around_one = [-900ms, -400ms, -50ms, 0ms, 900ms]

// A time with a fraction takes effect at the next whole second, so both of these mean one o'clock.
const times_at_one: List<Text> = ["2027-03-01T13:00:00Z", "2027-03-01T12:59:59.990Z"]

test "a story is released on the second, and never a moment early" {
  (offset, release) = (each(offsets_around_one), each(times_at_one))
  has_come = offset >= 0s
  with_server(() => {
    sign_in("ann", "ann")
    run("ann", ["FILE scoop release={release} : Scoop", "FILE quake : Quake"])
    run("ann", [
      "DRAFT",
      "SECTION lead slots=text",
      "PIN lead.1 scoop",
      "PUBLISH",
      "BREAKING quake",
    ])
    for line in ["LIFT", "PAGE"] {
      set_clock(one_o_clock + offset)
      expect top_story(send("ann", line)) == if has_come { "scoop" } else { "quake" }
    }

    set_clock(one_o_clock + offset)
    expect send("ann", "BREAKING scoop").starts_with(if has_come { "OK " } else { "ERR embargoed" })
  })
}

test "a pin lasts to its end, and isn't restored after it" {
  (offset, until) = (each(offsets_around_one), each(times_at_one))
  has_come = offset >= 0s
  with_server(() => {
    sign_in("ann", "ann")
    run("ann", ["FILE essay : Essay", "FILE quake priority=9 : Quake", "DRAFT"])
    run("ann", ["SECTION lead slots=text", "PIN lead.1 essay until={until}", "PUBLISH"])
    run("ann", ["BREAKING quake"])
    for line in ["LIFT", "PAGE"] {
      set_clock(one_o_clock + offset)
      expect top_story(send("ann", line)) == if has_come { "quake" } else { "essay" }
    }
  })
}

test "a story that's filed late in a second is released at once" {
  with_server(() => {
    sign_in("ann", "ann")
    run("ann", ["DRAFT", "SECTION lead slots=text", "PUBLISH"])
    set_clock(one_o_clock + 600ms)
    expect send("ann", "FILE vote : Polls close")
      == "OK filed vote for release at 2027-03-01T13:00:00Z"
    expect send("ann", "PAGE")
      == "OK page of edition 1 by ann at 2027-03-01T13:00:00Z\n  lead.1  text  vote  filled  Polls close"
  })
}

test "when the clock is set back, commands follow it as pages do" {
  step = each(2s, 30s, 1h)
  with_server(() => {
    sign_in("ann", "ann")
    set_clock(one_o_clock)
    run("ann", ["FILE scoop : Scoop", "DRAFT", "SECTION lead slots=text", "PUBLISH"])

    move_clock(-step)
    expect send("ann", "BREAKING scoop").starts_with("ERR embargoed")
    run("ann", ["FILE quake : Quake", "BREAKING quake"])
    expect top_story(send("ann", "PAGE")) == "quake"
  })
}

// ## A full disk

test "on a full disk, an editor can still lift, withdraw and purge, and that's kept" {
  has_write_failed = each(false, true)
  with_server(() => {
    for editor in ["ann", "bob"] { sign_in(editor, editor) }

    run("ann", ["FILE hoax : Hoax", "FILE quake : Quake", "FILE old release=-2h : Old"])
    run("ann", ["DRAFT", "SECTION lead slots=text", "PIN lead.1 hoax", "PUBLISH", "BREAKING quake"])

    // Unlike `set_disk_fault(:full)`, this lets the store use the space that it has in reserve.
    main_host().edit_disk(disk => { disk.free_bytes = 0 })
    if has_write_failed {
      expect send("bob", "FILE more : More") == "ERR down that wasn't saved, so try again later"
    }

    expect send("ann", "LIFT").ends_with("\n  lead.1  text  hoax  pinned  Hoax")
    expect send("ann", "WITHDRAW hoax") == "OK withdrew hoax"
    expect send("ann", "PURGE 1h") == "OK purged 1 story"
    expect top_story(send("ann", "PAGE")) == "quake"

    power_loss()
    start([])
    sign_in("after", "ann")
    expect send("after", "PAGE").contains("\n  lead.1  text  quake  filled")
    expect send("after", "STORIES").starts_with("OK 2 of 2 stories\n  hoax   withdrawn")
  })
}

test "while the disk has room, its checks don't show in any reply" {
  with_server(() => {
    sign_in("ann", "ann")
    for line in quiet_day { run("ann", [line]) }

    // Each edition counts as 19 removals, so these pass the 5,000 at which the disk is checked.
    for edition in 2..=301 {
      run("ann", ["DRAFT"])
      expect send("ann", "PUBLISH") == "OK published edition {edition}"
    }

    run("ann", ["WITHDRAW essay"])
    expect send("ann", "PURGE 1d") == "OK purged 1 story"
  })
}

test "a purge that ends just as a check is due doesn't say that the disk is full" {
  is_full = each(false, true)
  with_server(() => {
    sign_in("ann", "ann")
    for line in quiet_day { run("ann", [line]) }

    // These editions and the first count as 4,997 removals.
    for _ in 0..262 { run("ann", ["DRAFT", "PUBLISH"]) }

    run("ann", ["WITHDRAW rain", "WITHDRAW essay", "WITHDRAW cup"])
    if is_full { fill_disk() }
    expect send("ann", "PURGE 1d") == "OK purged 3 stories"

    // If there was room, that purge has checked the disk, so the next may use the reserve.
    if not is_full { fill_disk() }
    run("ann", ["WITHDRAW quake"])
    expect send("ann", "PURGE 1d")
      == if is_full {
        "ERR down that wasn't saved, so try again later"
      } else {
        "OK purged 1 story"
      }
  })
}

// Files stories whose slugs take the most space to remove, many at a time.
fn file_long_slugs(count: Int, hours_old: fn(Int) -> Int) {
  lines = List.filled_by(count, number => {
    "FILE {number.zero_pad(40)} topics=news release=-{hours_old(number)}h : {"x".repeat(60)}\n"
  })

  _ = tasks.map_index(count / 100, share => {
    sign_in("filer {share}", "bob")
    text = lines[share * 100..share * 100 + 100].join("") + "QUIT\n"
    _ = write_bytes_until("filer {share}", text, 60s, reply => reply.is_closed())
  })

  expect send("ann", "STORIES").starts_with("OK 100 of {(count + 6).with_commas()} stories")
}

// The store's files have some slack, so this writes until it's refused.
fn fill_disk() {
  main_host().edit_disk(disk => { disk.free_bytes = 0 })
  sign_in("filler", "bob")
  for number in 0..9_999 {
    if send("filler", "AMEND flood : {number} {"📰".repeat(195)}").starts_with("ERR down ") {
      return
    }
  }

  panic("the disk didn't fill")
}

fn withdraw_and_lift(connection: Str) {
  sign_in(connection, "ann")
  expect send(connection, "WITHDRAW rain") == "OK withdrew rain"
  expect send(connection, "LIFT").starts_with("OK quake is no longer breaking news\n")
}

test "on a full disk, an editor can still withdraw and lift after a large purge" {
  set_time_limit(120s)
  is_restarted = each(false, true)
  with_server(() => {
    break_quiet_day()
    file_long_slugs(19_900, number => if number < 17_000 { 30 * 24 } else { 24 })
    fill_disk()

    // Publishing edition 1 counted as 19 of the 5,000 removals.
    expect send("bob", "PURGE 7d")
      == "OK purged 4,981 stories, and the disk is full, so PURGE again once it has room"
    expect send("bob", "PURGE 7d") == "ERR down that wasn't saved, so try again later"
    if is_restarted {
      kill()
      start([])
    }

    withdraw_and_lift("after")
  })
}

// Sends a purge on a connection of its own, and returns how many stories it says that it removed.
fn try_purge(connection: Str, hours: Int) -> Int {
  sign_in(connection, "bob")
  reply = send(connection, "PURGE {hours}h")
  if reply == "ERR down that wasn't saved, so try again later" { return 0 }
  count = reply.strip_prefix("OK purged ") else panic("a purge gave {reply}")
  count.cut(' ').0.replace(",", "").to_int() else panic("a purge gave {reply}")
}

type Purges = one_large | many_small | all_at_once

test "whatever purges come first on a full disk, they're counted, and leave room to take news down" {
  set_time_limit(120s)
  (purges, has_some_room) =
    each((Purges.one_large, true), (Purges.many_small, false), (Purges.all_at_once, true))
  ages = List.filled_by(20, step => 20 - step)
  with_server(() => {
    break_quiet_day()
    file_long_slugs(19_900, number => if number < 17_000 { number % 20 + 2 } else { 0 })
    fill_disk()

    // This is too little for the purges, but the store no longer knows that it's short.
    if has_some_room {
      main_host().edit_disk(disk => { disk.free_bytes = 20_000 })
      wait(10s)
      run("ann", ["AMEND flood : Flood"])
    }

    counts = match purges {
      :one_large => List.filled(1, try_purge("purger", 1))
      :all_at_once => tasks.map(ages, hours => try_purge("purger {hours}", hours))
      :many_small => ages.map(hours => {
        if hours % 7 == 0 { start([]) }
        try_purge("purger {hours}", hours)
      })
    }

    withdraw_and_lift("after")
    purged = counts.sum()
    expect send("after", "STORIES")
      .starts_with("OK 100 of {(19_906 - purged).with_commas()} stories")

    // With room again, one purge removes all the rest, and the story that was withdrawn.
    main_host().edit_disk(disk => { disk.free_bytes = 1 << 30 })
    wait(10s)
    expect try_purge("last purger", 1) == 17_001 - purged
  })
}

test "on a full disk, an editor can still withdraw and lift after others publish large drafts" {
  set_time_limit(120s)
  with_server(() => {
    break_quiet_day()
    file_long_slugs(500, _ => 0)
    for number in 0..500 {
      section = (number / 20).zero_pad(40)
      if number % 20 == 0 {
        run("ann", ["SECTION {section} slots={"text,".repeat(19)}text"])
      }

      run("ann", ["PIN {section}.{number % 20 + 1} {number.zero_pad(40)}"])
    }

    run("ann", ["PUBLISH"])
    for editor in other_editors {
      sign_in(editor, editor)
      run(editor, ["DRAFT"])
    }

    fill_disk()
    var live = 2
    for editor in other_editors {
      reply = send(editor, "PUBLISH over={live}")
      if reply == "ERR down that wasn't saved, so try again later" { continue }
      live += 1
      expect reply == "OK published edition {live}"
    }

    withdraw_and_lift("after")
    main_host().edit_disk(disk => { disk.free_bytes = 1 << 30 })
    wait(10s)
    run("after", ["DRAFT", "PUBLISH"])
  })
}
