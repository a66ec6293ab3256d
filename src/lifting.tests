// LIFT to=, which ends breaking news and pins its story.
import ./newsroom { quiet_day_and }

// ## The new edition

test "an editor with no draft lifts a story into a slot, as the next edition" {
  var desk = quiet_day_and(["BREAKING quake"])
  expect desk.send_as("bob", "LIFT to=top.2") == """
    OK quake is no longer breaking news, and is pinned at top.2 in edition 2
      top.1    picture  budget  pinned  Budget
      top.2    text     quake   pinned  Quake
      top.3    text     rain    filled  Rain
      sport.1  picture  cup     filled  Cup
    """
  expect desk.send("LAYOUT") == """
    OK layout of edition 2 by bob
      top    slots=picture,text,text  topics=news   fresh=any
      sport  slots=picture            topics=sport  fresh=any
      top.1 has budget pinned by ann
      top.2 has quake pinned by bob
    """
  expect desk.send_as("bob", "LAYOUT in=draft").starts_with("ERR no_draft ")
  expect desk.send_as("bob", "LIFT") == "ERR missing there's no breaking news"
}

test "a lifted story's pin expires like any other" {
  var desk = quiet_day_and(["BREAKING quake", "LIFT to=top.2 until=+1h"])
  expect desk.slugs("PAGE +30m") == "budget quake rain cup"
  expect desk.slugs("PAGE +2h") == "budget rain essay cup"
  expect desk.send("PAGE +2h").ends_with("\n  note: the pin of quake at top.2 has expired")
}

test "a plain LIFT makes no edition" {
  var desk = quiet_day_and([])
  expect desk.send("LIFT to=top.2") == "ERR missing there's no breaking news"

  desk.run(["BREAKING quake"])
  expect desk.listed("LIFT", "OK quake is no longer breaking news\n") == desk.listed("PAGE")
  expect desk.slugs("PAGE") == "budget rain essay cup"
  expect desk.send("LAYOUT").starts_with("OK layout of edition 1 by ann\n")
}

// ## Refusals

test "a lift is refused where PIN would be, and the news is then still breaking" {
  var desk = quiet_day_and(["BREAKING flood"])
  for (line, reply) in [
    ("LIFT to=sport.1", "no_picture sport.1 needs a picture, and flood has none"),
    ("LIFT to=top.1", "no_picture top.1 needs a picture, and flood has none"),
    ("LIFT to=top.4", "missing there's no slot top.4"),
    ("LIFT to=arts.1", "missing there's no slot arts.1"),
    ("LIFT to=top.3 until=-1h", "past that pin would already have expired"),
    ("LIFT until=+1h", "usage LIFT [to=section.n [until=TIME]]"),
  ] {
    expect desk.send(line) == "ERR {reply}"
    expect desk.listed("PAGE", "OK page of edition 1 ")[0] == "banner text flood breaking Flood"
  }

  expect desk.slugs("LIFT to=top.3") == "budget rain flood cup"
}

test "if the clock is set back to before the story's release, a lift treats it as PIN does" {
  var desk = quiet_day_and(["BREAKING quake"])
  desk.now -= 1h
  expect desk.send("LIFT to=top.2 until=+1h")
    == "ERR embargoed that pin would expire before quake is released"
  expect desk.slugs("LIFT to=top.2") == "- - - -"
  expect desk.slugs("PAGE +1h") == "budget quake rain cup"
}

// ## Earlier pins

test "a lift can't replace another story's pin, even one that doesn't apply just now" {
  var desk = quiet_day_and(["BREAKING quake"])
  desk.run([each("PAGE", "AMEND budget picture=no", "AMEND budget release=+1d")])
  page = desk.send("PAGE")
  expect desk.send("LIFT to=top.1")
    == "ERR pinned top.1 has budget pinned by ann, which lifting has to restore"
  expect desk.send("PAGE") == page
}

test "a lift can replace a pin that has expired or been withdrawn, and leaves any other" {
  var desk = quiet_day_and(["DRAFT", "PIN top.2 essay until=+1h", "PUBLISH", "BREAKING quake"])
  desk.now += 1h - 1s
  expect desk.send("LIFT to=top.2").starts_with("ERR pinned top.2 has essay ")

  desk.now += 1s
  desk.run(["WITHDRAW budget", "LIFT to=top.2"])
  expect desk.pins("LAYOUT") == ["top.1 has budget pinned by ann", "top.2 has quake pinned by ann"]

  desk.run(["BREAKING cup"])
  expect desk.slugs("LIFT to=top.1") == "cup quake rain -"
}

test "a lift can't move or shorten its own story's pin, but can renew it" {
  var desk = quiet_day_and(["DRAFT", "PIN top.2 quake until=+2h", "PUBLISH", "BREAKING quake"])
  for line in ["LIFT to=top.3", "LIFT to=top.2 until=+119m"] {
    expect desk.send_as("bob", line)
      == "ERR pinned top.2 has quake pinned by ann until 2027-01-07T14:00:00Z, which lifting has to restore"
  }

  desk.run_as("bob", ["LIFT to=top.2 until=+2h"])
  expect desk.pins("LAYOUT")[1] == "top.2 has quake pinned by bob until 2027-01-07T14:00:00Z"

  desk.run_as("bob", ["BREAKING quake", "LIFT to=top.2", "BREAKING quake"])
  expect desk.pins("LAYOUT")[1] == "top.2 has quake pinned by bob"
  expect desk.send_as("bob", "LIFT to=top.2 until=9999-01-01T00:00:00Z").starts_with("ERR pinned ")
}

test "a story whose own pin has expired can be lifted to another slot" {
  var desk = quiet_day_and(["DRAFT", "PIN top.2 quake until=+1h", "PUBLISH", "BREAKING quake"])
  desk.now += 1h
  desk.run(["LIFT to=top.3"])
  expect desk.pins("LAYOUT") == ["top.1 has budget pinned by ann", "top.3 has quake pinned by ann"]
}

// ## Open drafts

test "the lifter's own draft isn't published, and meets the new edition like any other" {
  var desk = quiet_day_and(["DRAFT", "SECTION sport fresh=6h", "BREAKING quake", "LIFT to=top.2"])
  expect desk.listed("LAYOUT")[1] == "sport slots=picture topics=sport fresh=any"
  expect desk.listed("CHANGES") == ["set sport fresh=6h"]
  expect desk.listed("CHANGES in=live") == ["pin top.2 quake"]
  expect desk.send("PUBLISH").starts_with("ERR stale ")

  desk.run(["MERGE"])
  expect desk.send("PUBLISH") == "OK published edition 3"
  expect desk.listed("LAYOUT")[1..] == [
    "sport slots=picture topics=sport fresh=6h",
    "top.1 has budget pinned by ann",
    "top.2 has quake pinned by ann",
  ]
}

test "a lift goes by the live layout's slots and pins, and not by a draft's" {
  var desk = quiet_day_and(["DRAFT", "SECTION arts slots=text", "UNPIN top.1", "PIN top.2 essay"])
  desk.run(["BREAKING quake"])
  expect desk.send("LIFT to=arts.1").starts_with("ERR missing ")
  expect desk.send("LIFT to=top.1").starts_with("ERR pinned ")
  expect desk.slugs("LIFT to=top.2") == "budget quake rain cup"
  expect desk.listed("MERGE", "ERR clash ") == ["pin top.2 essay"]
}

test "a lift pins whichever story is breaking, and a merge can then keep half of a replacement" {
  var desk = quiet_day_and(["DRAFT", "PIN top.1 quake", "BREAKING flood"])
  desk.run_as("bob", ["BREAKING quake"])
  expect desk.send("LIFT to=top.2")
    .starts_with("OK quake is no longer breaking news, and is pinned at top.2 in edition 2\n")
  expect desk.listed("MERGE under=2") == ["dropped: pin top.1 quake"]
  expect desk.listed("CHANGES") == ["unpin budget"]
}
