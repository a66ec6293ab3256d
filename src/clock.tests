// The server's own clock, at the edges of a second and when it's set back.
import server/scenarios { checkpoint, move_clock }
import ./served_desk { run, send, sign_in, top_story, with_server }

with scenarios

const one_o_clock = Moment.from_seconds(1_803_906_000)  // 2027-03-01T13:00:00Z

const offsets_around_one = [-900ms, -400ms, -50ms, 0ms, 900ms]

// A time with a fraction takes effect at the next whole second, so both of these mean one o'clock.
const times_at_one: List<Text> = ["2027-03-01T13:00:00Z", "2027-03-01T12:59:59.990Z"]

// A line that's sent next is handled a few milliseconds after this time.
fn set_clock(to: Moment) { move_clock(to - Moment.from_ms(checkpoint().at)) }

test "a story is released on the second, and never a moment early" {
  (offset, release) = (each(offsets_around_one), each(times_at_one))
  has_come = offset >= 0s
  with_server(() => {
    sign_in("ann", "ann")
    run("ann", ["FILE scoop release={release} : Scoop", "FILE quake : Quake"])
    run("ann", [
      "DRAFT",
      "SECTION lead slots=text",
      "PIN lead.1 scoop",
      "PUBLISH",
      "BREAKING quake",
    ])
    for line in ["LIFT", "PAGE"] {
      set_clock(one_o_clock + offset)
      expect top_story(send("ann", line)) == if has_come { "scoop" } else { "quake" }
    }

    set_clock(one_o_clock + offset)
    expect send("ann", "BREAKING scoop").starts_with(if has_come { "OK " } else { "ERR embargoed" })
  })
}

test "a pin lasts to its end, and isn't restored after it" {
  (offset, until) = (each(offsets_around_one), each(times_at_one))
  has_come = offset >= 0s
  with_server(() => {
    sign_in("ann", "ann")
    run("ann", ["FILE essay : Essay", "FILE quake priority=9 : Quake", "DRAFT"])
    run("ann", ["SECTION lead slots=text", "PIN lead.1 essay until={until}", "PUBLISH"])
    run("ann", ["BREAKING quake"])
    for line in ["LIFT", "PAGE"] {
      set_clock(one_o_clock + offset)
      expect top_story(send("ann", line)) == if has_come { "quake" } else { "essay" }
    }
  })
}

test "a story that's filed late in a second is released at once" {
  with_server(() => {
    sign_in("ann", "ann")
    run("ann", ["DRAFT", "SECTION lead slots=text", "PUBLISH"])
    set_clock(one_o_clock + 600ms)
    expect send("ann", "FILE vote : Polls close")
      == "OK filed vote for release at 2027-03-01T13:00:00Z"
    expect send("ann", "PAGE")
      == "OK page of edition 1 by ann at 2027-03-01T13:00:00Z\n  lead.1  text  vote  filled  Polls close"
  })
}

test "when the clock is set back, commands follow it as pages do" {
  step = each(2s, 30s, 1h)
  with_server(() => {
    sign_in("ann", "ann")
    set_clock(one_o_clock)
    run("ann", ["FILE scoop : Scoop", "DRAFT", "SECTION lead slots=text", "PUBLISH"])

    move_clock(-step)
    expect send("ann", "BREAKING scoop").starts_with("ERR embargoed")
    run("ann", ["FILE quake : Quake", "BREAKING quake"])
    expect top_story(send("ann", "PAGE")) == "quake"
  })
}
