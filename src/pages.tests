import ./fake_desk { desk_after }
import ./newsroom { lettered_page, quiet_day_and }

test "a page shows each slot, and what's in it" {
  var desk =
    desk_after(["FILE vote picture=yes : Polls close", "DRAFT", "SECTION lead slots=picture,text"])
  expect desk.send("PAGE") == "OK page of edition 0 at 2027-01-07T12:00:00Z"
  expect desk.send("PREVIEW +1h") == """
    OK page of your draft at 2027-01-07T13:00:00Z
      lead.1  picture  vote  filled  Polls close
      lead.2  text     -     empty
    """
  expect desk.send("PAGE -1s") == "ERR past the desk keeps no record of earlier pages"
}

test "stories rank by priority, then by newness, and then by slug" {
  var desk = desk_after([
    "FILE old release=-2h : Old",
    "FILE tie-b release=-1h : Tie",
    "FILE tie-a release=-1h : Tie",
    "FILE big release=-9h priority=6 : Big",
    "DRAFT",
    "SECTION lead slots=text,text,text,text",
  ])
  expect desk.slugs("PREVIEW") == "big tie-a tie-b old"
}

test "a story appears at its release, and leaves once it's too old or withdrawn" {
  var desk = desk_after([
    "FILE vote release=+1h : Polls close",
    "DRAFT",
    "SECTION lead slots=text fresh=2h",
    "PUBLISH",
  ])
  expect desk.slugs("PAGE +59m59s") == "-"
  expect desk.slugs("PAGE +1h") == "vote"
  expect desk.slugs("PAGE +3h") == "vote"
  expect desk.slugs("PAGE +3h1s") == "-"

  desk.run(["WITHDRAW vote"])
  expect desk.slugs("PAGE +2h") == "-"
}

test "a preview within a second shows the page of that whole second" {
  var desk = desk_after([
    "FILE vote release=2027-01-07T13:00:00.250Z : Polls close",
    "DRAFT",
    "SECTION lead slots=text",
  ])
  expect desk.slugs("PREVIEW 2027-01-07T13:00:00.500Z") == "-"
}

test "a story goes in the highest section that takes it, and nowhere else" {
  var desk = desk_after([
    "FILE deal topics=money,sport priority=9 : Club sold",
    "FILE cup topics=sport : Cup final",
    "FILE cat : Cat stuck",
    "DRAFT",
    "SECTION business slots=text,text topics=money,trade",
    "SECTION sport slots=text,text topics=sport",
    "SECTION more slots=text,text",
  ])
  expect desk.slugs("PREVIEW") == "deal - cup - cat -"
}

test "a picture slot gets first choice in its section, and otherwise stays empty" {
  var desk = desk_after([
    "FILE photo picture=yes priority=9 : Photo",
    "FILE a : A",
    "FILE b : B",
    "DRAFT",
    "SECTION lead slots=text,picture,picture",
  ])
  expect desk.slugs("PREVIEW") == "a photo -"
}

// ## Pins

test "a pin overrides topics, freshness and rank until it expires" {
  var desk = desk_after([
    "FILE cup topics=sport priority=9 : Cup final",
    "FILE essay release=-9d priority=1 : Long read",
    "DRAFT",
    "SECTION sport slots=text topics=sport fresh=6h",
    "PIN sport.1 essay until=+1h",
  ])
  expect desk.slugs("PREVIEW +59m59s") == "essay"
  expect desk.send("PREVIEW +1h") == """
    OK page of your draft at 2027-01-07T13:00:00Z
      sport.1  text  cup  filled  Cup final
      note: the pin of essay at sport.1 has expired
    """
}

test "a pinned story waits for its release, and isn't also used higher up" {
  var desk = desk_after([
    "FILE scoop release=+1h priority=9 : Scoop",
    "FILE a : A",
    "FILE b : B",
    "DRAFT",
    "SECTION lead slots=text,text",
    "PIN lead.2 scoop",
  ])
  expect desk.slugs("PREVIEW") == "a b"
  expect desk.send("PREVIEW")
    .ends_with("lead.2 doesn't apply, because the story hasn't been released yet")
  expect desk.slugs("PREVIEW +1h") == "a scoop"
}

test "a pin doesn't apply while its story has no picture, or once it's withdrawn" {
  var desk = desk_after([
    "FILE photo picture=yes : Photo",
    "DRAFT",
    "SECTION lead slots=picture,text",
    "PIN lead.1 photo",
    "PUBLISH",
    "AMEND photo picture=no",
  ])
  expect desk.slugs("PAGE") == "- photo"
  desk.run(["AMEND photo picture=yes"])
  expect desk.slugs("PAGE") == "photo -"
  desk.run(["WITHDRAW photo"])
  expect desk.slugs("PAGE") == "- -"
}

// ## Breaking news

test "breaking news cascades down the page, and lifting it restores the page" {
  var desk = lettered_page()
  before = desk.send("PAGE")
  expect desk.send("BREAKING quake") == """
    OK quake is breaking news
      lead.1   picture  quake  breaking  Earthquake
      lead.2   text     a      pushed    A
      lead.3   text     b      pushed    B
      sport.1  text     cup    filled    Cup final
      note: breaking news pushed c off the page
    """
  expect desk.slugs("LIFT") == "a b c cup"
  expect desk.send("PAGE") == before
  expect desk.send("LIFT") == "ERR missing there's no breaking news"
}

test "the cascade ends in the slot that the breaking story left" {
  var desk = lettered_page()
  desk.run(["AMEND b picture=yes"])
  expect desk.slugs("BREAKING b") == "b a c cup"
  expect desk.send("BREAKING a").starts_with("OK a is breaking news, in place of b\n")
  expect desk.slugs("PAGE") == "a b c cup"
}

test "a displaced story skips the slots that it may not go in" {
  var desk = lettered_page()
  desk.run([
    "AMEND c topics=sport",
    "AMEND d picture=yes",
    "DRAFT",
    "SECTION photos slots=picture position=2",
    "PUBLISH",
  ])
  expect desk.slugs("PAGE") == "a b c d cup"
  expect desk.slugs("BREAKING quake") == "quake a b d c"
}

test "a displaced pin may break its own section's rules, but not another's" {
  var desk = lettered_page()
  desk.run(["DRAFT", "SECTION lead topics=sport", "PIN lead.1 a", "PUBLISH"])
  expect desk.slugs("PAGE") == "a b cup -"
  expect desk.slugs("BREAKING quake") == "quake a b cup"

  desk.run(["DRAFT", "PIN lead.3 c", "PUBLISH"])
  expect desk.slugs("PAGE") == "quake a b cup"
}

test "a breaking story runs in a banner until it has the picture that the top slot needs" {
  var desk = lettered_page()
  expect desk.slugs("BREAKING c") == "c a b d cup"
  expect desk.send("PAGE").lines()[1] == "  banner   text     c    breaking  C"
  desk.run(["AMEND c picture=yes"])
  expect desk.slugs("PAGE") == "c a b cup"
}

test "news can break on a page with no slots" {
  var desk = desk_after(["FILE quake : Earthquake"])
  expect desk.slugs("BREAKING quake") == "quake"
}

test "lifting doesn't restore a pin that has expired or been withdrawn" {
  var desk = lettered_page()
  desk.run(["BREAKING quake"])
  if each(true, false) { desk.now += 2h } else { desk.run(["WITHDRAW b"]) }
  expect desk.slugs("LIFT") == "a c d cup"
}

test "publishing during breaking news keeps the pins where editors put them" {
  var desk = lettered_page()
  desk.run(["BREAKING quake", "DRAFT", "PIN lead.3 d"])
  expect desk.slugs("PREVIEW") == "quake a b cup"
  desk.run(["PUBLISH"])
  expect desk.slugs("LIFT") == "a b d cup"
}

test "a story that may not be shown can't be breaking news" {
  var desk = lettered_page()
  (line, code) = each(("WITHDRAW quake", "withdrawn"), ("AMEND quake release=+1h", "embargoed"))
  desk.run(["BREAKING quake"])
  expect desk.send(line).ends_with(", and lifted breaking news")
  expect desk.slugs("PAGE +1h") == "a b c cup"
  expect desk.send("BREAKING quake").starts_with("ERR {code}")
}

test "if the clock is set back to before the breaking story's release, amending it ends the news" {
  var desk = quiet_day_and(["BREAKING quake"])
  desk.now -= 5s
  expect desk.send("AMEND quake : Toll rises").ends_with(", and lifted breaking news")

  desk.now += 5s
  expect desk.slugs("PAGE") == "budget rain essay cup"
  expect desk.send("LIFT").starts_with("ERR missing ")
}
