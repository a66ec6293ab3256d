// Editors who act at the same time. Each test is run with the desk's tasks in many orders.
import tasks
import server/scenarios
import ./served_desk {
  after_lift, anns_changes, break_quiet_day, edit_apart, lifted_to_top_2, live_view, run, send,
  sign_in, with_server,
}

with scenarios

// ## Stories

test "a story that's withdrawn as it's made breaking news doesn't stay on the page" {
  with_server(() => {
    for editor in ["ann", "bob"] { sign_in(editor, editor) }

    run("ann", ["FILE hoax : Hoax"])
    replies = simulate(
      only: [],
      () => tasks.all(() => send("ann", "BREAKING hoax"), () => send("bob", "WITHDRAW hoax")),
    )
    if replies.0.starts_with("OK") {
      expect replies.1 == "OK withdrew hoax, and lifted breaking news"
    } else {
      expect replies == ("ERR withdrawn hoax has been withdrawn", "OK withdrew hoax")
    }

    expect not send("ann", "PAGE").contains("hoax")
    expect send("ann", "LIFT") == "ERR missing there's no breaking news"
  })
}

test "a story that's pinned as it's purged is either kept or not pinned" {
  with_server(() => {
    for editor in ["ann", "bob"] { sign_in(editor, editor) }

    run("ann", ["FILE old release=-9d : Old", "DRAFT", "SECTION lead slots=text"])
    replies = simulate(
      only: [],
      () => tasks.all(() => send("ann", "PIN lead.1 old"), () => send("bob", "PURGE 1d")),
    )
    was_kept = replies == ("OK pinned old at lead.1", "OK purged 0 stories")
    expect was_kept or replies == ("ERR missing there's no story called old", "OK purged 1 story")
    expect send("ann", "PREVIEW").ends_with(if was_kept { "pinned  Old" } else { "empty" })
  })
}

// ## Publishing and merging

test "when two editors publish at once, one is refused and keeps their draft" {
  with_server(() => {
    editors = ["ann", "bob"]
    for editor in editors {
      sign_in(editor, editor)
      run(editor, ["DRAFT", "SECTION {editor} slots=text"])
    }

    replies = simulate(only: [], () => tasks.map(editors, editor => send(editor, "PUBLISH")))
    winner = replies.find("OK published edition 1") else panic("nobody published")
    loser = editors[1 - winner]
    expect replies[1 - winner].starts_with("ERR stale")
    expect send(loser, "LAYOUT").contains("\n  {editors[winner]}  slots=text")
    expect send(loser, "LAYOUT in=draft").contains("\n  {loser}  slots=text")
  })
}

test "an edition that's published during a merge is neither undone nor allowed to win unnamed" {
  with_server(() => {
    edit_apart()
    run("bob", ["DRAFT", "PIN top.2 cup"])
    replies = simulate(
      only: [],
      () => tasks.all(() => send("ann", "MERGE under=2"), () => send("bob", "PUBLISH")),
    )
    expect replies.1 == "OK published edition 3"
    expect replies.0 == "OK your draft now starts from edition 2"
      or replies.0 == "ERR stale edition 3 by bob is live, and not edition 2"

    expect send("ann", "PUBLISH").starts_with("ERR stale")
    expect send("ann", "MERGE").ends_with(" would drop\n  pin top.2 essay")
    expect send("ann", "MERGE under=3")
      == "OK your draft now starts from edition 3\n  dropped: pin top.2 essay"
  })
}

test "an edit that's made on another connection during a merge is kept" {
  with_server(() => {
    edit_apart()
    sign_in("other", "ann")
    _ = simulate(
      only: [],
      () => tasks.all(() => send("ann", "MERGE"), () => send("other", "UNPIN top.1")),
    )
    expect send("ann", "CHANGES") == "OK 3 changes since edition 2{anns_changes}\n  unpin budget"
  })
}

// ## Lifting to a slot

test "when two editors lift to different slots at once, one is refused" {
  with_server(() => {
    break_quiet_day()
    replies = simulate(
      only: [],
      () => tasks.all(() => send("ann", "LIFT to=top.3"), () => send("bob", "LIFT to=top.2")),
    )
    if replies.1.starts_with(lifted_to_top_2) {
      expect replies.0 == "ERR missing there's no breaking news"
      expect live_view("ann") == after_lift
    } else {
      expect replies.1 == "ERR missing there's no breaking news"
      expect live_view("ann")
        == "edition 2 by ann: budget pinned, rain filled, quake pinned, cup filled"
    }
  })
}

test "a pin that's published during a lift to its slot is neither lost nor allowed to win unseen" {
  with_server(() => {
    break_quiet_day()
    run("ann", ["PIN top.2 essay"])
    replies = simulate(
      only: [],
      () => tasks.all(() => send("ann", "PUBLISH"), () => send("bob", "LIFT to=top.2")),
    )
    if replies.0 == "OK published edition 2" {
      expect replies.1 == "ERR pinned top.2 has essay pinned by ann, which lifting has to restore"
      expect send("bob", "LIFT").contains("top.2    text     essay   pinned")
    } else {
      expect replies.0.starts_with("ERR stale ") and replies.1.starts_with(lifted_to_top_2)
      expect send("ann", "MERGE").ends_with(" would drop\n  pin top.2 essay")
    }
  })
}
