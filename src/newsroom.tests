// The desks that tests start from. Ann has published edition 1 on each of them.
import ./fake_desk { Desk, desk_after }

// Three sections that take any story, with budget pinned at top.1.
pub const first_edition: List<Text> = [
  "FILE budget picture=yes : Budget",
  "FILE honours picture=yes : Honours",
  "FILE cup picture=yes : Cup",
  "FILE essay : Essay",
  "FILE rain : Rain",
  "DRAFT",
  "SECTION top slots=picture,text,text",
  "SECTION sport slots=picture,text",
  "SECTION arts slots=text",
  "PIN top.1 budget",
  "PUBLISH",
]

// Ann and Bob each edit a draft of edition 1, and Bob publishes his.
pub fn after_edits(ann: [Str], bob: [Str]) -> Desk {
  var desk = Desk {}
  for line in first_edition { desk.run([line]) }

  desk.run(["DRAFT"])
  desk.run(ann)
  desk.run_as("bob", ["DRAFT"])
  desk.run_as("bob", bob)
  desk.run_as("bob", ["PUBLISH"])
  desk
}

// The page is budget (pinned), rain, essay, cup.
pub const quiet_day: List<Text> = [
  "FILE budget topics=news picture=yes : Budget",
  "FILE rain topics=news priority=6 : Rain",
  "FILE essay topics=news priority=4 : Essay",
  "FILE cup topics=sport picture=yes : Cup",
  "FILE quake picture=yes : Quake",
  "FILE flood : Flood",
  "DRAFT",
  "SECTION top slots=picture,text,text topics=news",
  "SECTION sport slots=picture topics=sport",
  "PIN top.1 budget",
  "PUBLISH",
]

// Ann has published edition 1, and then sent these lines.
pub fn quiet_day_and(lines: [Str]) -> Desk {
  var desk = Desk {}
  for line in quiet_day { desk.run([line]) }

  desk.run(lines)
  desk
}

// The normal page is a, b, c and cup, and only b is pinned.
pub fn lettered_page() -> Desk {
  desk_after([
    "FILE a priority=9 picture=yes : A",
    "FILE b priority=1 : B",
    "FILE c priority=8 : C",
    "FILE d priority=7 : D",
    "FILE cup topics=sport : Cup final",
    "FILE quake priority=1 picture=yes : Earthquake",
    "DRAFT",
    "SECTION lead slots=picture,text,text",
    "SECTION sport slots=text topics=sport",
    "PIN lead.2 b until=+2h",
    "PUBLISH",
  ])
}

// The page is vote, essay (pinned for half an hour), rain and an empty slot. Each of the other
// stories is left out for a different reason.
pub fn polling_day() -> Desk {
  desk_after([
    "FILE vote priority=9 picture=yes release=-1h : Polls close",
    "FILE essay priority=1 : Long read",
    "FILE rain priority=8 release=-90m : Rain",
    "FILE cat priority=2 : Cat stuck",
    "FILE quake priority=1 picture=yes release=-2d : Earthquake",
    "FILE scoop release=+1h : Scoop",
    "DRAFT",
    "SECTION lead slots=picture,text,text fresh=6h",
    "SECTION sport slots=picture topics=football,tennis",
    "PIN lead.2 essay until=+30m",
    "PUBLISH",
  ])
}
