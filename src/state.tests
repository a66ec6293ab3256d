// These tests break each rule in `State.rules` on purpose, which the commands never do.
import ./fake_desk { desk_after, noon }

fn is_allowed(before: State, make_edit: fn(edit State)) -> Bool {
  var after = copy before, tx = saved_state.fake_tx("", noon)
  make_edit(edit after)
  saved_state.run_rules(before, after, edit tx)
  tx.broken_rule is none
}

test "a withdrawn story can't come back" {
  before = desk_after(["FILE a : A", "FILE b : B", "WITHDRAW a"]).state
  expect is_allowed(before, state => {
    _ = state.stories.update("b", story => { story.is_withdrawn = true })
  })

  expect not is_allowed(before, state => {
    _ = state.stories.update("a", story => { story.is_withdrawn = false })
  })
}

test "the live layout can't change without a new edition number" {
  before = desk_after(["DRAFT", "SECTION lead slots=text", "PUBLISH"]).state
  expect is_allowed(before, state => { state.live = Edition { number: 2 } })
  expect not is_allowed(before, state => { state.live.layout = Layout.new() })
}

test "breaking news can't be lifted by rewriting the layout" {
  before = desk_after(["FILE a : A", "BREAKING a"]).state
  expect is_allowed(before, state => { state.breaking = none })
  expect not is_allowed(before, state => {
    state.breaking = none
    state.live = Edition { number: 1 }
  })
}

fn lift_and_publish(edit state: State) {
  draft = state.drafts.get("ann") else panic("Ann has a draft")
  state.breaking = none
  state.live = Edition { number: state.live.number + 1, layout: draft.layout }
}

test "a lift can pin its own story, and change nothing else in the layout" {
  var desk = desk_after(["FILE a : A", "FILE b : B", "FILE quake : Quake", "DRAFT"])
  desk.run(["SECTION lead slots=text,text,text", "PIN lead.1 a", "PUBLISH", "BREAKING quake"])
  desk.run(["DRAFT", "PIN lead.2 quake"])
  expect is_allowed(desk.state, lift_and_publish)

  desk.run([
    each(
      "UNPIN lead.1",
      "UNPIN lead.2",
      "PIN lead.1 b",
      "PIN lead.3 b",
      "SECTION lead fresh=1h",
      "BREAKING b",
    ),
  ])
  expect not is_allowed(desk.state, lift_and_publish)
}

test "a story can't be removed while it's pinned or breaking" {
  var desk = desk_after(["FILE live : A", "FILE draft : B", "FILE top : C", "FILE spare : D"])
  desk.run(["FILE start : E", "DRAFT", "SECTION lead slots=text", "PIN lead.1 start", "PUBLISH"])
  desk.run(["DRAFT", "UNPIN lead.1"])
  desk.run_as("bob", ["DRAFT", "PIN lead.1 live", "PUBLISH"])
  desk.run_as("bob", ["DRAFT", "PIN lead.1 draft", "BREAKING top"])
  expect is_allowed(desk.state, state => state.stories.remove("spare"))
  slug = each("live", "draft", "start", "top")
  expect not is_allowed(desk.state, state => state.stories.remove(slug))
}
