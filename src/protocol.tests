import ./fake_desk { noon }

test "malformed arguments are refused" {
  line = each(
    "FILE",
    "FILE a",
    "FILE a : ",
    "FILE A : Capital",
    "FILE a b : Two slugs",
    "FILE a : Escape \u{1b}[2J",
    "FILE a colour=red : Unknown option",
    "FILE a priority=1 priority=2 : Twice",
    "FILE a priority=0 : Low",
    "FILE a priority=10 : High",
    "FILE a picture=maybe : Unsure",
    "FILE a topics=a,,b : Gap",
    "FILE a topics=a,b,c,d,e,f,g,h,i : Many",
    "FILE a release=2h : No sign",
    "FILE a release=2027-02-30T00:00:00Z : No such day",
    "FILE a release=2027-01-07T12:00:00 : No zone",
    "FILE a release=+9000y : Too far",
    "STORIES : text",
    "SECTION a slots=",
    "SECTION a slots=video",
    "SECTION a slots={"text,".repeat(20)}text",
    "SECTION a fresh=0s",
    "SECTION a fresh=-1h",
    "SECTION a position=top",
    "LAYOUT in=print",
    "CHANGES live",
    "MERGE under=last",
    "MERGE over=1",
    "LIFT top.2",
    "LIFT to=",
    "LIFT to=top",
    "LIFT to=top.2 to=top.3",
    "LIFT to=top.2 until=soon",
    "LIFT until=+1h",
  )
  expect parse(line, noon) fails Refusal { code: :usage, .. }
}

expect parse("PRINT", noon) fails Refusal { code: :unknown, .. }
expect arguments.parse_time("2027-01-07T14:00:00+01:00", noon) == noon + 1h
expect arguments.parse_time("-1d2h", noon) == noon - 26h

test "no line makes the parser panic" (verb: Verb, rest: List<u8>) {
  _ = parse(concat([verb.name, " ", rest]), noon) catch _ {}
}
