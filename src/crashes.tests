// What the desk still has after it's killed, loses its power or meets a bad disk.
import server/scenarios { kill, power_loss, start, wait }
import ./newsroom { quiet_day }
import ./served_desk {
  after_lift, anns_changes, before_lift, break_quiet_day, edit_apart, lifted_to_top_2, live_view,
  run, send, sign_in, start_from, with_server,
}

with scenarios

// Returns all that Ann can see of the stored data.
fn everything_seen(connection: Str) -> List<Text> {
  sign_in(connection, "ann")
  ["STORIES", "LAYOUT", "LAYOUT in=draft", "WHY quake 2027-03-02T00:00:00Z"].map(
    line => send(connection, line)
  )
}

fn publish_and_expect_both(connection: Str) {
  expect send(connection, "CHANGES") == "OK 2 changes since edition 2{anns_changes}"
  expect send(connection, "PUBLISH") == "OK published edition 3"
  expect send(connection, "LAYOUT") == """
    OK layout of edition 3 by ann
      top    slots=picture,text,text  topics=politics  fresh=6h
      sport  slots=picture,text       topics=          fresh=any
      arts   slots=text               topics=          fresh=any
      top.1 has budget pinned by ann
      top.2 has essay pinned by ann
      top.3 has rain pinned by bob
    """
}

// ## Restarts

test "a filed story survives a power failure" {
  with_server(() => {
    sign_in("before", "ann")
    expect send("before", "FILE vote : Polls close").starts_with("OK filed vote")

    power_loss()
    start([])
    sign_in("after", "bob")
    expect send("after", "STORIES").starts_with("OK 1 of 1 story\n  vote  released")
  })
}

test "whatever a command confirms survives a power failure" {
  line = each(
    "FILE vote topics=uk picture=yes priority=8 release=2027-03-05T10:00:00.250Z : Polls close",
    "AMEND essay priority=1 : Longer read",
    "WITHDRAW quake",
    "PURGE 1d",
    "SECTION sport slots=picture topics=sport fresh=90m position=1",
    "DROP arts",
    "PIN lead.2 quake until=+2d",
    "UNPIN lead.1",
    "PUBLISH",
    "DISCARD",
    "BREAKING essay",
    "LIFT",
  )
  with_server(() => {
    sign_in("ann", "ann")
    run("ann", ["FILE essay : Long read", "FILE quake : Quake", "FILE old release=-9d : Old"])
    run("ann", ["DRAFT", "SECTION lead slots=text,text", "PIN lead.1 essay", "PUBLISH"])
    run("ann", ["BREAKING quake", "DRAFT", "SECTION arts slots=text"])
    before = everything_seen("before")
    run("ann", [line])
    confirmed = everything_seen("confirmed")
    expect confirmed != before

    power_loss()
    start([])
    expect everything_seen("after") == confirmed
  })
}

test "breaking news survives a power failure, and so do the pins under it" {
  with_server(() => {
    sign_in("before", "ann")
    run("before", ["FILE a : A", "FILE quake : Quake", "DRAFT", "SECTION lead slots=text"])
    run("before", ["PIN lead.1 a", "PUBLISH", "BREAKING quake"])

    power_loss()
    start([])
    sign_in("after", "bob")
    expect send("after", "PAGE").contains("lead.1  text  quake  breaking")
    expect send("after", "LIFT")
      == "OK quake is no longer breaking news\n  lead.1  text  a  pinned  A"
  })
}

test "a merge goes the same if the desk is restarted before it or after it" {
  (is_merged_first, is_power_cut) = (each(false, true), each(false, true))
  merged = "OK your draft now starts from edition 2"
  with_server(() => {
    edit_apart()
    if is_merged_first { expect send("ann", "MERGE") == merged }

    if is_power_cut { power_loss() } else { kill() }
    start([])
    sign_in("after", "ann")
    if not is_merged_first {
      expect send("after", "CHANGES") == "OK 2 changes since edition 1{anns_changes}"
      expect send("after", "PUBLISH").starts_with("ERR stale")
      expect send("after", "MERGE") == merged
    }

    publish_and_expect_both("after")
  })
}

test "a lift to a slot is the same after a restart" {
  is_power_cut = each(false, true)
  with_server(() => {
    break_quiet_day()
    expect send("bob", "LIFT to=top.2").starts_with(lifted_to_top_2)
    layout = send("bob", "LAYOUT")
    expect layout.ends_with("\n  top.2 has quake pinned by bob")

    if is_power_cut { power_loss() } else { kill() }
    start([])
    sign_in("after", "ann")
    expect live_view("after") == after_lift
    expect send("after", "LAYOUT") == layout
    expect send("after", "LIFT") == "ERR missing there's no breaking news"
  })
}

test "a pin that was taken off still clashes after its time is up and the desk is restarted" {
  (ann, bob, clash) = each(
    ("PIN top.2 flood", "UNPIN top.2", "pin top.2 flood"),
    ("UNPIN top.2", "PIN top.2 flood", "unpin flood"),
  )
  with_server(() => {
    start_from(quiet_day)
    run("ann", ["DRAFT", "PIN top.2 flood until=+1m", "PUBLISH", "DRAFT", ann])
    run("bob", ["DRAFT", bob, "PUBLISH"])
    kill()
    start([])
    wait(2m)
    sign_in("after", "ann")
    expect send("after", "MERGE").ends_with(" would drop\n  {clash}")
  })
}

test "a pin that a lift renewed still clashes with an older draft after a restart" {
  with_server(() => {
    break_quiet_day()
    run("bob", ["DRAFT", "PIN top.2 quake", "PUBLISH"])
    run("ann", ["MERGE", "PIN top.2 rain"])
    run("bob", ["LIFT to=top.2"])
    kill()
    start([])
    sign_in("after", "ann")
    expect send("after", "CHANGES in=live") == "OK 1 change since edition 2\n  pin top.2 quake"
    expect send("after", "MERGE").ends_with(" would drop\n  pin top.2 rain\n  unpin quake")
  })
}

test "pins that were taken off and renewed by a lift are both remembered after a restart" {
  with_server(() => {
    start_from(quiet_day)
    run("bob", ["DRAFT", "PIN top.2 quake", "PIN top.3 flood until=+3s", "PUBLISH"])
    run("ann", ["DRAFT", "UNPIN top.2", "PIN top.3 flood"])
    run("bob", ["DRAFT", "UNPIN top.3", "PUBLISH", "BREAKING quake", "LIFT to=top.2"])
    wait(4s)
    kill()
    start([])
    sign_in("after", "ann")
    expect send("after", "CHANGES in=live")
      == "OK 2 changes since edition 2\n  pin top.2 quake\n  unpin flood"
    merge = send("after", "MERGE")
    expect merge.starts_with("ERR clash ")
    expect merge.ends_with(" would drop\n  pin top.3 flood\n  unpin quake")
  })
}

// ## Failures partway through a command
// Each of these runs many times, with a crash, a power loss or a bad disk at each step in turn.

test "whatever fails, a draft is either published or still open, and a confirmed edition is kept" {
  with_server(() => {
    sign_in("before", "ann")
    run("before", ["DRAFT", "SECTION lead slots=text"])
    reply = simulate(() => send("before", "PUBLISH"))

    // A PUBLISH that got no reply may still be on its way to a slow disk, and could land between
    // the two queries below. Changes are saved in order, so a later one waits for it.
    sign_in("after", "ann")
    if reply == "" { run("after", ["FILE later : Later"]) }

    section = "\n  lead  slots=text  topics=  fresh=any"
    layouts = (send("after", "LAYOUT"), send("after", "LAYOUT in=draft"))
    was_saved = layouts.0 == "OK layout of edition 1 by ann{section}"
      and layouts.1.starts_with("ERR no_draft")
    was_dropped = layouts == ("OK layout of edition 0", "OK layout of your draft{section}")
    expect was_saved or (was_dropped and not reply.starts_with("OK"))
  })
}

test "whatever fails, a draft is merged wholly or not at all, and MERGE is safe to repeat" {
  with_server(() => {
    edit_apart()
    reply = simulate(() => send("ann", "MERGE"))

    sign_in("after", "ann")
    changes = send("after", "CHANGES")
    was_dropped = changes == "OK 2 changes since edition 1{anns_changes}"
    expect changes == "OK 2 changes since edition 2{anns_changes}"
      or (was_dropped and not reply.starts_with("OK"))
    run("after", ["MERGE"])
    publish_and_expect_both("after")
  })
}

test "whatever fails, the lift and the pin happen together or not at all" {
  with_server(() => {
    break_quiet_day()
    reply = simulate(() => send("bob", "LIFT to=top.2"))

    // Changes are saved in order, so this waits for a LIFT that's still on its way to the disk.
    sign_in("after", "ann")
    if reply == "" { run("after", ["WITHDRAW flood"]) }

    view = live_view("after")
    expect view == after_lift or (view == before_lift and not reply.starts_with("OK"))
  })
}
