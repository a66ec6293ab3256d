// What a purge removes and keeps. disk.tests has the purges that meet a full disk.
import ./fake_desk { Desk, desk_after }
import ./newsroom { after_edits, quiet_day_and }

test "a purge keeps the stories that are new, shown, pinned or breaking" {
  var desk = Desk {}
  for slug in ["old", "pinned", "drafted", "quake"] { desk.run(["FILE {slug} release=-3d : Old"]) }

  desk.run([
    "FILE filled release=-3d priority=9 : Old",
    "FILE new release=-2d : New",
    "FILE hoax release=+9d : Hoax",
    "WITHDRAW hoax",
    "DRAFT",
    "SECTION lead slots=text,text",
    "PIN lead.1 pinned",
    "PUBLISH",
    "DRAFT",
    "PIN lead.1 drafted",
    "BREAKING quake",
  ])
  expect desk.send_as("bob", "PURGE 2d") == "OK purged 2 stories"
  expect desk.state.stories.all().keys() == ["drafted", "filled", "new", "pinned", "quake"]
  expect desk.slugs("LIFT") == "pinned filled"
}

test "a purge keeps the stories that were pinned when a draft was opened, until it's closed" {
  var desk = desk_after(["FILE hoax : Hoax", "DRAFT", "SECTION lead slots=text", "PIN lead.1 hoax"])
  desk.run(["PUBLISH", "DRAFT", "UNPIN lead.1"])
  desk.run_as("bob", ["WITHDRAW hoax", "DRAFT", "PUBLISH"])
  expect desk.send_as("bob", "PURGE 1d") == "OK purged 0 stories"

  desk.run([each("DISCARD", "PUBLISH over=2")])
  expect desk.send("PURGE 1d") == "OK purged 1 story"
}

test "a merge lets go of the stories that were pinned when the draft was opened" {
  var desk = after_edits(["UNPIN top.1"], ["UNPIN top.1"])
  desk.run(["WITHDRAW budget"])
  expect desk.send("PURGE 1d") == "OK purged 0 stories"
  desk.run(["MERGE"])
  expect desk.send("PURGE 1d") == "OK purged 1 story"
  expect not desk.state.stories.has("budget")
}

test "a purge doesn't keep a story that only a preview shows" {
  var desk = quiet_day_and(["FILE review topics=arts release=-10d : Review", "DRAFT"])
  desk.run(["SECTION arts slots=text topics=arts fresh=14d"])
  expect desk.listed("LAYOUT in=draft")[2] == "arts slots=text topics=arts fresh=336h"
  expect desk.slugs("PREVIEW") == "budget rain essay cup review"

  expect desk.send_as("bob", "PURGE 7d") == "OK purged 1 story"
  expect desk.slugs("PREVIEW") == "budget rain essay cup -"
}

test "a purge that's short of memory stops at its limit, and says if there's more" {
  var desk = Desk {}
  for slug in ["a", "b", "c", "d"] { desk.run(["FILE {slug} release=-3d : Old"]) }

  first = remove_part(edit desk.state, 1h, 2, desk.now)
  expect reply(first.count, first.stop).summary
    == "purged 2 stories, and memory is short, so PURGE again for more"
  expect desk.state.stories.all().keys() == ["c", "d"]

  second = remove_part(edit desk.state, 1h, 2, desk.now)
  expect reply(second.count, second.stop).summary == "purged 2 stories"
}
