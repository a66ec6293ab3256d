// MERGE. pin_history.tests has the pins whose changes don't show in a layout.
import ./fake_desk { Desk }
import ./newsroom { after_edits, quiet_day_and }

fn clashes(edit desk: Desk) -> List<Text> { desk.listed("MERGE", "ERR clash ") }

fn draft_order(edit desk: Desk) -> Text { desk.state.draft("ann").layout.section_names().join(",") }

// ## Changes that fit together

test "changes that don't clash are merged, and go live only when they're published" {
  var desk = after_edits(
    ["PIN top.2 essay", "SECTION top fresh=6h"],
    ["PIN top.3 rain", "SECTION top topics=politics"],
  )
  lines = "\n  set top fresh=6h\n  pin top.2 essay"
  expect desk.send("CHANGES") == "OK 2 changes since edition 1{lines}"
  expect desk.listed("CHANGES in=live") == ["set top topics=politics", "pin top.3 rain"]
  expect desk.send("PUBLISH").starts_with("ERR stale edition 2 by bob is live, so MERGE ")

  page = desk.send("PAGE")
  expect desk.send("MERGE") == "OK your draft now starts from edition 2"
  expect desk.send("PAGE") == page
  expect desk.send("CHANGES") == "OK 2 changes since edition 2{lines}"
  expect desk.send("PUBLISH") == "OK published edition 3"
  expect desk.listed("LAYOUT") == [
    "top slots=picture,text,text topics=politics fresh=6h",
    "sport slots=picture,text topics= fresh=any",
    "arts slots=text topics= fresh=any",
    "top.1 has budget pinned by ann",
    "top.2 has essay pinned by ann",
    "top.3 has rain pinned by bob",
  ]
}

test "a change that both sides made is made once, and the live pin stands" {
  edits = ["UNPIN top.1", "PIN sport.1 cup"]
  var desk = after_edits(edits, edits)
  desk.run(["MERGE"])
  expect desk.pins("LAYOUT in=draft") == ["sport.1 has cup pinned by bob"]
  expect desk.send("CHANGES") == "OK 0 changes since edition 2"

  desk = after_edits(["UNPIN top.1", "PIN top.3 cup"], edits)
  expect clashes(edit desk) == ["pin top.3 cup"]
}

test "the same topics in another order are the same change, and the live order stands" {
  var desk = after_edits(["SECTION top topics=uk,world"], ["SECTION top topics=world,uk"])
  desk.run(["MERGE"])
  expect desk.listed("LAYOUT in=draft") == desk.listed("LAYOUT")
}

test "two stories can trade slots in a merge" {
  var desk = after_edits([], ["PIN top.2 essay", "PIN top.3 rain"])
  desk.run(["MERGE", "PIN top.2 rain", "PIN top.3 essay"])
  desk.run_as("bob", ["DRAFT", "UNPIN top.1", "PUBLISH"])
  desk.run(["MERGE"])
  expect desk.pins("LAYOUT in=draft")
    == ["top.2 has rain pinned by ann", "top.3 has essay pinned by ann"]
}

test "a draft can be merged when nobody has published" {
  var desk = Desk {}
  desk.run(["DRAFT", "SECTION lead slots=text"])
  expect desk.send("MERGE under=1").starts_with("ERR stale ")
  expect desk.send(each("MERGE", "MERGE under=0")) == "OK your draft now starts from edition 0"
  expect desk.listed("CHANGES") == ["add lead slots=text topics= fresh=any"]
}

// ## Changes that clash

test "a change that gives way can make another clash" {
  var desk =
    after_edits(["PIN top.2 budget", "PIN top.1 honours", "PIN sport.1 cup"], ["PIN top.2 rain"])
  before = desk.state.draft("ann")
  expect desk.send("MERGE") == """
    ERR clash edition 2 by bob clashes with 2 changes of yours, which MERGE under=2 would drop
      pin top.2 budget
      pin top.1 honours
    """
  expect desk.send("MERGE under=1") == "ERR stale edition 2 by bob is live, and not edition 1"
  expect desk.state.draft("ann") == before

  expect desk.send("MERGE under=2") == """
    OK your draft now starts from edition 2
      dropped: pin top.2 budget
      dropped: pin top.1 honours
    """
  expect desk.pins("LAYOUT in=draft") == [
    "top.1 has budget pinned by ann",
    "top.2 has rain pinned by bob",
    "sport.1 has cup pinned by ann",
  ]
}

test "a section can't be dropped or shrunk under the other side's changes" {
  cuts = ["DROP arts", "SECTION sport slots=picture"]
  uses = ["SECTION arts fresh=2h", "PIN sport.2 rain"]
  var desk = after_edits(cuts, uses)
  expect clashes(edit desk) == ["drop arts", "set sport slots=picture"]

  desk = after_edits(uses, cuts)
  expect clashes(edit desk) == ["set arts fresh=2h", "pin sport.2 rain"]
}

test "a section that both sides added clashes, and the draft's pins go in the live one if they fit" {
  var desk = after_edits(
    ["SECTION world slots=text,text", "PIN world.1 essay", "PIN world.2 rain"],
    ["SECTION world slots=text"],
  )
  expect desk.listed("MERGE under=2")
    == ["dropped: add world slots=text,text topics= fresh=any", "dropped: pin world.2 rain"]
  expect desk.listed("CHANGES") == ["pin world.1 essay"]

  desk = after_edits(["SECTION world slots=text"], ["SECTION world slots=text"])
  expect clashes(edit desk) == ["add world slots=text topics= fresh=any"]
}

test "a merge doesn't put a story with no picture in a picture slot" {
  var desk = after_edits(["PIN top.2 essay"], ["SECTION top slots=picture,picture,text"])
  expect clashes(edit desk) == ["pin top.2 essay"]

  desk.run(["AMEND essay picture=yes", "MERGE"])
  expect desk.listed("LAYOUT in=draft")[0] == "top slots=picture,picture,text topics= fresh=any"
  expect desk.pins("LAYOUT in=draft").has("top.2 has essay pinned by ann")
}

test "a story with no picture stays in a picture slot only if one side has it in that slot" {
  var desk = after_edits(["PIN top.2 essay", "SECTION top slots=picture,picture"], ["DROP arts"])
  desk.run(["MERGE", "PUBLISH", "DRAFT", "PIN sport.2 essay"])
  desk.run_as("bob", ["DRAFT", "SECTION sport slots=picture,picture", "PUBLISH"])
  expect clashes(edit desk) == ["pin sport.2 essay"]
}

test "a live pin stops clashing once it's withdrawn or has expired" {
  expires = each(false, true)
  pin = if expires { "PIN top.2 rain until=+1h" } else { "PIN top.2 rain" }
  var desk = after_edits(["PIN top.2 essay"], [pin, "UNPIN top.1"])
  expect clashes(edit desk) == ["pin top.2 essay"]

  if expires { desk.now += 1h } else { desk.run(["WITHDRAW rain"]) }
  desk.run(["MERGE"])
  expect desk.pins("LAYOUT in=draft") == ["top.2 has essay pinned by ann"]
}

// ## Refusals

test "MERGE needs a draft that remembers where it started, and any other works as before" {
  var desk = after_edits([], [])
  _ = desk.state.drafts.update("ann", draft => { draft.start = none })
  desk.run(["DRAFT", "PIN top.2 essay", "PREVIEW", "PURGE 1d"])
  for line in ["MERGE", "MERGE under=2"] {
    expect desk.send(line).starts_with("ERR stale your draft")
  }

  expect desk.send("PUBLISH")
    == "ERR stale edition 2 by bob is live, so DISCARD your draft, or replace that edition with PUBLISH over=2"
  desk.run(["PUBLISH over=2"])
  expect desk.send("MERGE under=1") == "ERR no_draft open a draft first, with DRAFT"
}

test "a merge that would otherwise succeed can't make over 30 sections" {
  additions =
    List.filled_by(26, number => "SECTION s{number} slots=text") + ["SECTION top fresh=1h"]
  var desk = after_edits(
    ["SECTION one slots=text", "SECTION two slots=text", "SECTION top fresh=2h"],
    additions.map(line => line[..]),
  )
  expect clashes(edit desk) == ["set top fresh=2h"]
  expect desk.send("MERGE under=2")
    == "ERR full that would make 31 sections, and a page can have at most 30"

  desk.run(["DROP two", "MERGE under=2"])
  expect desk.state.draft("ann").layout.sections.size == 30
}

// ## The order of sections

test "a new order takes in a section that the other side added, unless the orders disagree" {
  var desk = after_edits(["SECTION arts position=1"], ["SECTION world slots=text position=2"])
  desk.run(["MERGE"])
  expect draft_order(edit desk) == "arts,top,world,sport"

  desk = after_edits(["SECTION arts position=1"], ["SECTION sport position=1"])
  expect clashes(edit desk) == ["order arts,top,sport"]
}

test "a section that the order lacks goes after the nearest survivor above it, or first" {
  var desk = after_edits(
    [
      "SECTION first slots=text position=1",
      "SECTION second slots=text position=2",
      "SECTION books slots=text position=5",
    ],
    ["DROP sport", "SECTION world slots=text position=2", "SECTION lead slots=text position=1"],
  )
  desk.run(["MERGE"])
  expect draft_order(edit desk) == "first,second,lead,top,books,world,arts"

  desk = after_edits(["DROP sport", "SECTION arts position=1"], ["PIN sport.2 rain"])
  expect desk.listed("MERGE under=2") == ["dropped: drop sport"]
  expect draft_order(edit desk) == "arts,top,sport"
}

test "a section that both sides added goes where it was published" {
  (position, order) = each((1, "election,sport,top"), (2, "sport,top,election"))
  add = "SECTION election slots=text topics=news"
  var desk = quiet_day_and(["DRAFT", add, "SECTION sport position=1", "PIN election.1 flood"])
  desk.run_as("bob", ["DRAFT", "{add} position={position}", "PUBLISH"])
  expect clashes(edit desk) == ["add election slots=text topics=news fresh=any"]

  desk.run(["MERGE under=2"])
  expect draft_order(edit desk) == order
  expect desk.pins("LAYOUT in=draft").has("election.1 has flood pinned by ann")
}

test "a new section below one that both sides added follows it, unless the draft's order is kept" {
  var desk = quiet_day_and(["DRAFT", "SECTION election slots=text", "SECTION results slots=text"])
  is_reordered = each(false, true)
  if is_reordered { desk.run(["SECTION sport position=1"]) }
  desk.run_as("bob", ["DRAFT", "SECTION election slots=text position=1", "PUBLISH"])
  expect desk.listed("MERGE under=2") == ["dropped: add election slots=text topics= fresh=any"]
  expect draft_order(edit desk)
    == if is_reordered { "election,sport,top,results" } else { "election,results,top,sport" }
}

const orders: List<Text> = [
  "top,sport,arts", "top,arts,sport", "sport,top,arts", "sport,arts,top", "arts,top,sport",
  "arts,sport,top",
]

const further_edits: List<Text> = [
  "SECTION arts fresh=2h",
  "DROP arts",
  "DROP sport",
  "SECTION world slots=text position=2",
]

fn reordering(order: Str, further_edit: Str) -> List<Text> {
  order.split(',').list().reversed().map(name => "SECTION {name} position=1") + ["{further_edit}"]
}

// Each section that both lists have is in the same place among the others.
fn is_same_way_round(one: [Name], other: [Name]) -> Bool {
  one.filter(name => other.has(name)) == other.filter(name => one.has(name))
}

test "a published order is never undone, and a draft's is kept or named" {
  (ann, bob) =
    (reordering(each(orders), each(further_edits)), reordering(each(orders), each(further_edits)))
  var desk = after_edits(ann.map(line => line[..]), bob.map(line => line[..]))
  (mine, live) =
    (desk.state.draft("ann").layout.section_names(), desk.state.live.layout.section_names())
  is_dropped = desk.listed("MERGE under=2").any(line => line.starts_with("dropped: order "))

  start: List<Name> = ["top", "sport", "arts"]
  merged = desk.state.draft("ann").layout.section_names()
  expect is_same_way_round(start, live) or is_same_way_round(live, merged)
  own_order = mine.filter(name => start.has(name) or not live.has(name))
  expect is_same_way_round(start, mine) or is_same_way_round(own_order, merged) != is_dropped
}

// Also returns whether Ann's order was dropped.
fn merged_order(ann: [Text], bob: [Text]) -> (Text, Bool) {
  var desk = after_edits(ann.map(line => line[..]), bob.map(line => line[..]))
  is_dropped = desk.listed("MERGE under=2").any(line => line.starts_with("dropped: order "))
  (draft_order(edit desk), is_dropped)
}

type Position = Int where 1 <= it <= 4
type Order = Int where 0 <= it < 6

test "a dropped section has no say in the merged order, or in whether the orders clash" (
  anns: (Order, Position),
  bobs: (Order, Position),
) {
  ann = reordering(orders[anns.0], "SECTION world slots=text position={anns.1}")
  bob = reordering(orders[bobs.0], "SECTION world slots=text position={bobs.1}")
  expect merged_order(ann, bob) == merged_order(ann[..ann.size - 1], bob)
}
