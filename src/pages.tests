import ./fake_desk { desk_after }

test "a page shows each slot, and what's in it" {
  var desk =
    desk_after(["FILE vote picture=yes : Polls close", "DRAFT", "SECTION lead slots=picture,text"])
  expect desk.send("PAGE") == "OK page of edition 0 at 2027-01-07T12:00:00Z"
  expect desk.send("PREVIEW +1h") == """
    OK page of your draft at 2027-01-07T13:00:00Z
      lead.1  picture  vote  filled  Polls close
      lead.2  text     -     empty
    """
  expect desk.send("PAGE -1s") == "ERR past the desk keeps no record of earlier pages"
}

test "stories rank by priority, then by newness, and then by slug" {
  var desk = desk_after([
    "FILE old release=-2h : Old",
    "FILE tie-b release=-1h : Tie",
    "FILE tie-a release=-1h : Tie",
    "FILE big release=-9h priority=6 : Big",
    "DRAFT",
    "SECTION lead slots=text,text,text,text",
  ])
  expect desk.slugs("PREVIEW") == "big tie-a tie-b old"
}

test "a story appears at its release, and leaves once it's too old or withdrawn" {
  var desk = desk_after([
    "FILE vote release=+1h : Polls close",
    "DRAFT",
    "SECTION lead slots=text fresh=2h",
    "PUBLISH",
  ])
  expect desk.slugs("PAGE +59m59s") == "-"
  expect desk.slugs("PAGE +1h") == "vote"
  expect desk.slugs("PAGE +3h") == "vote"
  expect desk.slugs("PAGE +3h1s") == "-"

  desk.run(["WITHDRAW vote"])
  expect desk.slugs("PAGE +2h") == "-"
}

test "a story goes in the highest section that takes it, and nowhere else" {
  var desk = desk_after([
    "FILE deal topics=money,sport priority=9 : Club sold",
    "FILE cup topics=sport : Cup final",
    "FILE cat : Cat stuck",
    "DRAFT",
    "SECTION business slots=text,text topics=money,trade",
    "SECTION sport slots=text,text topics=sport",
    "SECTION more slots=text,text",
  ])
  expect desk.slugs("PREVIEW") == "deal - cup - cat -"
}

test "a picture slot gets first choice in its section, and otherwise stays empty" {
  var desk = desk_after([
    "FILE photo picture=yes priority=9 : Photo",
    "FILE a : A",
    "FILE b : B",
    "DRAFT",
    "SECTION lead slots=text,picture,picture",
  ])
  expect desk.slugs("PREVIEW") == "a photo -"
}

// ## Pins

test "a pin overrides topics, freshness and rank until it expires" {
  var desk = desk_after([
    "FILE cup topics=sport priority=9 : Cup final",
    "FILE essay release=-9d priority=1 : Long read",
    "DRAFT",
    "SECTION sport slots=text topics=sport fresh=6h",
    "PIN sport.1 essay until=+1h",
  ])
  expect desk.slugs("PREVIEW +59m59s") == "essay"
  expect desk.send("PREVIEW +1h") == """
    OK page of your draft at 2027-01-07T13:00:00Z
      sport.1  text  cup  filled  Cup final
      note: the pin of essay at sport.1 has expired
    """
}

test "a pinned story waits for its release, and isn't also used higher up" {
  var desk = desk_after([
    "FILE scoop release=+1h priority=9 : Scoop",
    "FILE a : A",
    "FILE b : B",
    "DRAFT",
    "SECTION lead slots=text,text",
    "PIN lead.2 scoop",
  ])
  expect desk.slugs("PREVIEW") == "a b"
  expect desk.send("PREVIEW")
    .ends_with("lead.2 doesn't apply, because the story hasn't been released yet")
  expect desk.slugs("PREVIEW +1h") == "a scoop"
}

test "a pin doesn't apply while its story has no picture, or once it's withdrawn" {
  var desk = desk_after([
    "FILE photo picture=yes : Photo",
    "DRAFT",
    "SECTION lead slots=picture,text",
    "PIN lead.1 photo",
    "PUBLISH",
    "AMEND photo picture=no",
  ])
  expect desk.slugs("PAGE") == "- photo"
  desk.run(["AMEND photo picture=yes"])
  expect desk.slugs("PAGE") == "photo -"
  desk.run(["WITHDRAW photo"])
  expect desk.slugs("PAGE") == "- -"
}
