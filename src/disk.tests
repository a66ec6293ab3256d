// A full disk, and the checks that keep its reserve for WITHDRAW and LIFT.
import tasks
import server/scenarios {
  kill, main_host, power_loss, set_disk_fault, start, wait, write_bytes, write_bytes_until,
}
import ./newsroom { quiet_day }
import ./served_desk {
  before_lift, break_quiet_day, live_view, other_editors, run, send, sign_in, start_from, top_story,
  with_server,
}

with scenarios

// Files stories whose slugs take the most space to remove, many at a time.
fn file_long_slugs(count: Int, hours_old: fn(Int) -> Int) {
  lines = List.filled_by(count, number => {
    "FILE {number.zero_pad(40)} topics=news release=-{hours_old(number)}h : {"x".repeat(60)}\n"
  })

  _ = tasks.map_index(count / 100, share => {
    sign_in("filer {share}", "bob")
    text = lines[share * 100..share * 100 + 100].join("") + "QUIT\n"
    _ = write_bytes_until("filer {share}", text, 60s, reply => reply.is_closed())
  })

  expect send("ann", "STORIES").starts_with("OK 100 of {(count + 6).with_commas()} stories")
}

// The store's files have some slack, so this writes until it's refused.
fn fill_disk() {
  main_host().edit_disk(disk => { disk.free_bytes = 0 })
  sign_in("filler", "bob")
  for number in 0..9_999 {
    if send("filler", "AMEND flood : {number} {"📰".repeat(195)}").starts_with("ERR down ") {
      return
    }
  }

  panic("the disk didn't fill")
}

fn withdraw_and_lift(connection: Str) {
  sign_in(connection, "ann")
  expect send(connection, "WITHDRAW rain") == "OK withdrew rain"
  expect send(connection, "LIFT").starts_with("OK quake is no longer breaking news\n")
}

// Sends a purge on a connection of its own, and returns how many stories it says that it removed.
fn try_purge(connection: Str, hours: Int) -> Int {
  sign_in(connection, "bob")
  reply = send(connection, "PURGE {hours}h")
  if reply == "ERR down that wasn't saved, so try again later" { return 0 }
  count = reply.strip_prefix("OK purged ") else panic("a purge gave {reply}")
  count.cut(' ').0.replace(",", "").to_int() else panic("a purge gave {reply}")
}

// ## What works on a full disk

test "a change that can't be saved isn't seen, and the commands behind it don't run" {
  with_server(() => {
    sign_in("ann", "ann")
    run("ann", ["DRAFT"])
    set_disk_fault(:full)
    reply = write_bytes("ann", "SECTION lead slots=text\nPUBLISH\n", 10s)
    expect reply.bytes() == "ERR down that wasn't saved, so try again later\n\n"
    expect reply.is_closed()

    set_disk_fault(:ok)
    sign_in("again", "ann")
    expect send("again", "DRAFT") == "OK resumed your draft of edition 0"
  })
}

test "on a full disk, an editor can still lift, withdraw and purge, and that's kept" {
  has_write_failed = each(false, true)
  with_server(() => {
    for editor in ["ann", "bob"] { sign_in(editor, editor) }

    run("ann", ["FILE hoax : Hoax", "FILE quake : Quake", "FILE old release=-2h : Old"])
    run("ann", ["DRAFT", "SECTION lead slots=text", "PIN lead.1 hoax", "PUBLISH", "BREAKING quake"])

    // Unlike `set_disk_fault(:full)`, this lets the store use the space that it has in reserve.
    main_host().edit_disk(disk => { disk.free_bytes = 0 })
    if has_write_failed {
      expect send("bob", "FILE more : More") == "ERR down that wasn't saved, so try again later"
    }

    expect send("ann", "LIFT").ends_with("\n  lead.1  text  hoax  pinned  Hoax")
    expect send("ann", "WITHDRAW hoax") == "OK withdrew hoax"
    expect send("ann", "PURGE 1h") == "OK purged 1 story"
    expect top_story(send("ann", "PAGE")) == "quake"

    power_loss()
    start([])
    sign_in("after", "ann")
    expect send("after", "PAGE").contains("\n  lead.1  text  quake  filled")
    expect send("after", "STORIES").starts_with("OK 2 of 2 stories\n  hoax   withdrawn")
  })
}

test "on a full disk, a lift to a slot changes nothing, and a plain LIFT still works" {
  with_server(() => {
    break_quiet_day()
    main_host().edit_disk(disk => { disk.free_bytes = 0 })
    expect send("bob", "LIFT to=top.2") == "ERR down that wasn't saved, so try again later"
    expect live_view("ann") == before_lift

    run("ann", ["LIFT"])
    expect live_view("ann")
      == "edition 1 by ann: budget pinned, rain filled, essay filled, cup filled"
  })
}

// ## Checking the disk

test "while the disk has room, its checks don't show in any reply" {
  with_server(() => {
    start_from(quiet_day)

    // Each edition counts as 19 removals, so these pass the 5,000 at which the disk is checked.
    for edition in 2..=301 {
      run("ann", ["DRAFT"])
      expect send("ann", "PUBLISH") == "OK published edition {edition}"
    }

    run("ann", ["WITHDRAW essay"])
    expect send("ann", "PURGE 1d") == "OK purged 1 story"
  })
}

test "a purge that ends just as a check is due doesn't say that the disk is full" {
  is_full = each(false, true)
  with_server(() => {
    start_from(quiet_day)

    // These editions and the first count as 4,997 removals.
    for _ in 0..262 { run("ann", ["DRAFT", "PUBLISH"]) }

    run("ann", ["WITHDRAW rain", "WITHDRAW essay", "WITHDRAW cup"])
    if is_full { fill_disk() }
    expect send("ann", "PURGE 1d") == "OK purged 3 stories"

    // If there was room, that purge has checked the disk, so the next may use the reserve.
    if not is_full { fill_disk() }
    run("ann", ["WITHDRAW quake"])
    expect send("ann", "PURGE 1d")
      == if is_full {
        "ERR down that wasn't saved, so try again later"
      } else {
        "OK purged 1 story"
      }
  })
}

// ## Keeping the reserve

test "on a full disk, an editor can still withdraw and lift after a large purge" {
  set_time_limit(120s)
  is_restarted = each(false, true)
  with_server(() => {
    break_quiet_day()
    file_long_slugs(19_900, number => if number < 17_000 { 30 * 24 } else { 24 })
    fill_disk()

    // Publishing edition 1 counted as 19 of the 5,000 removals.
    expect send("bob", "PURGE 7d")
      == "OK purged 4,981 stories, and the disk is full, so PURGE again once it has room"
    expect send("bob", "PURGE 7d") == "ERR down that wasn't saved, so try again later"
    if is_restarted {
      kill()
      start([])
    }

    withdraw_and_lift("after")
  })
}

type Purges = one_large | many_small | all_at_once

test "whatever purges come first on a full disk, they're counted, and leave room to take news down" {
  set_time_limit(120s)
  (purges, has_some_room) =
    each((Purges.one_large, true), (Purges.many_small, false), (Purges.all_at_once, true))
  ages = List.filled_by(20, step => 20 - step)
  with_server(() => {
    break_quiet_day()
    file_long_slugs(19_900, number => if number < 17_000 { number % 20 + 2 } else { 0 })
    fill_disk()

    // This is too little for the purges, but the store no longer knows that it's short.
    if has_some_room {
      main_host().edit_disk(disk => { disk.free_bytes = 20_000 })
      wait(10s)
      run("ann", ["AMEND flood : Flood"])
    }

    counts = match purges {
      :one_large => List.filled(1, try_purge("purger", 1))
      :all_at_once => tasks.map(ages, hours => try_purge("purger {hours}", hours))
      :many_small => ages.map(hours => {
        if hours % 7 == 0 { start([]) }
        try_purge("purger {hours}", hours)
      })
    }

    withdraw_and_lift("after")
    purged = counts.sum()
    expect send("after", "STORIES")
      .starts_with("OK 100 of {(19_906 - purged).with_commas()} stories")

    // With room again, one purge removes all the rest, and the story that was withdrawn.
    main_host().edit_disk(disk => { disk.free_bytes = 1 << 30 })
    wait(10s)
    expect try_purge("last purger", 1) == 17_001 - purged
  })
}

test "on a full disk, an editor can still withdraw and lift after others publish large drafts" {
  set_time_limit(120s)
  with_server(() => {
    break_quiet_day()
    file_long_slugs(500, _ => 0)
    for number in 0..500 {
      section = (number / 20).zero_pad(40)
      if number % 20 == 0 {
        run("ann", ["SECTION {section} slots={"text,".repeat(19)}text"])
      }

      run("ann", ["PIN {section}.{number % 20 + 1} {number.zero_pad(40)}"])
    }

    run("ann", ["PUBLISH"])
    for editor in other_editors {
      sign_in(editor, editor)
      run(editor, ["DRAFT"])
    }

    fill_disk()
    var live = 2
    for editor in other_editors {
      reply = send(editor, "PUBLISH over={live}")
      if reply == "ERR down that wasn't saved, so try again later" { continue }
      live += 1
      expect reply == "OK published edition {live}"
    }

    withdraw_and_lift("after")
    main_host().edit_disk(disk => { disk.free_bytes = 1 << 30 })
    wait(10s)
    run("after", ["DRAFT", "PUBLISH"])
  })
}
