import ./newsroom { after_edits }

test "changes are listed by kind, and then by name or slug" {
  var desk = after_edits(
    [
      "UNPIN top.1",
      "SECTION world slots=text",
      "SECTION books slots=picture,text topics=poetry,novels fresh=90m",
      "SECTION top fresh=6h topics=uk slots=text,text,text",
      "SECTION arts fresh=2h position=1",
      "DROP sport",
      "PIN top.1 rain",
      "PIN top.2 essay until=+6h",
    ],
    [],
  )
  expect desk.send("CHANGES") == """
    OK 11 changes since edition 1
      add books slots=picture,text topics=poetry,novels fresh=1h30m
      add world slots=text topics= fresh=any
      drop sport
      set arts fresh=2h
      set top slots=text,text,text
      set top topics=uk
      set top fresh=6h
      order arts,top,world,books
      pin top.2 essay until=2027-01-07T18:00:00Z
      pin top.1 rain
      unpin budget
    """
  expect desk.send("CHANGES in=draft") == desk.send("CHANGES")
  expect desk.send("CHANGES in=live") == "OK 0 changes since edition 1"
}

test "the draft and the live layout are each compared with where the draft started" {
  var desk = after_edits(["SECTION arts position=1"], ["SECTION world slots=text position=2"])
  expect desk.send("CHANGES") == "OK 1 change since edition 1\n  order arts,top,sport"
  expect desk.send("CHANGES in=live")
    == "OK 1 change since edition 1\n  add world slots=text topics= fresh=any"
}

test "moving a pin or changing its end is one change" {
  line = each("top.2 budget", "top.1 budget until=2027-01-07T18:00:00Z")
  var desk = after_edits(["PIN {line}"], [])
  expect desk.listed("CHANGES") == ["pin {line}"]
}

test "reordering topics, pinning again and undoing an edit are no changes" {
  var desk = after_edits([], ["SECTION top topics=uk,world", "PIN top.2 rain"])
  desk.run(["DISCARD", "DRAFT", "SECTION top topics=world,uk", "PIN top.2 rain"])
  desk.run(["DROP arts", "SECTION arts slots=text"])
  expect desk.send("CHANGES") == "OK 0 changes since edition 2"
}

test "a pin that has expired or been withdrawn counts as absent from every layout" {
  var desk = after_edits(
    ["UNPIN top.1", "PIN top.2 essay until=+1h"],
    ["PIN top.1 budget until=+1h", "PIN top.3 rain"],
  )
  desk.now += 1h
  expect desk.listed("CHANGES") == ["unpin budget"]
  expect desk.listed("CHANGES in=live") == ["pin top.3 rain", "unpin budget"]

  desk.run(["WITHDRAW budget", "WITHDRAW rain"])
  expect desk.listed("CHANGES") == []
  expect desk.listed("CHANGES in=live") == []
}

test "CHANGES needs a draft that remembers where it started" {
  line = each("CHANGES", "CHANGES in=live")
  var desk = after_edits([], [])
  _ = desk.state.drafts.update("ann", draft => { draft.start = none })
  expect desk.send(line)
    == "ERR stale your draft is from before drafts could be merged, so PUBLISH or DISCARD it"

  desk.run(["DISCARD"])
  expect desk.send(line) == "ERR no_draft open a draft first, with DRAFT"
}
