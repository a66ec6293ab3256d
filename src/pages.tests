import ./fake_desk { desk_after }

test "a page shows each slot, and what's in it" {
  var desk =
    desk_after(["FILE vote picture=yes : Polls close", "DRAFT", "SECTION lead slots=picture,text"])
  expect desk.send("PAGE") == "OK page of edition 0 at 2027-01-07T12:00:00Z"
  expect desk.send("PREVIEW +1h") == """
    OK page of your draft at 2027-01-07T13:00:00Z
      lead.1  picture  vote  filled  Polls close
      lead.2  text     -     empty
    """
  expect desk.send("PAGE -1s") == "ERR past the desk keeps no record of earlier pages"
}

test "stories rank by priority, then by newness, and then by slug" {
  var desk = desk_after([
    "FILE old release=-2h : Old",
    "FILE tie-b release=-1h : Tie",
    "FILE tie-a release=-1h : Tie",
    "FILE big release=-9h priority=6 : Big",
    "DRAFT",
    "SECTION lead slots=text,text,text,text",
  ])
  expect desk.slugs("PREVIEW") == "big tie-a tie-b old"
}

test "a story appears at its release, and leaves once it's too old or withdrawn" {
  var desk = desk_after([
    "FILE vote release=+1h : Polls close",
    "DRAFT",
    "SECTION lead slots=text fresh=2h",
    "PUBLISH",
  ])
  expect desk.slugs("PAGE +59m59s") == "-"
  expect desk.slugs("PAGE +1h") == "vote"
  expect desk.slugs("PAGE +3h") == "vote"
  expect desk.slugs("PAGE +3h1s") == "-"

  desk.run(["WITHDRAW vote"])
  expect desk.slugs("PAGE +2h") == "-"
}

test "a story goes in the highest section that takes it, and nowhere else" {
  var desk = desk_after([
    "FILE deal topics=money,sport priority=9 : Club sold",
    "FILE cup topics=sport : Cup final",
    "FILE cat : Cat stuck",
    "DRAFT",
    "SECTION business slots=text,text topics=money,trade",
    "SECTION sport slots=text,text topics=sport",
    "SECTION more slots=text,text",
  ])
  expect desk.slugs("PREVIEW") == "deal - cup - cat -"
}

test "a picture slot gets first choice in its section, and otherwise stays empty" {
  var desk = desk_after([
    "FILE photo picture=yes priority=9 : Photo",
    "FILE a : A",
    "FILE b : B",
    "DRAFT",
    "SECTION lead slots=text,picture,picture",
  ])
  expect desk.slugs("PREVIEW") == "a photo -"
}
