fn mowing(plot: Name, note: Note = "") -> Treatment {
  date = Date.parse("2027-03-01") else panic("that's a date")
  Treatment { id: Id { plot, date, name: "mow" }, note }
}

fn actions_in(kind: Kind, contents: [u8]) -> List<Action> {
  parse(kind, contents).lines.map(line => line.action)
}

fn flaws_in(kind: Kind, contents: [u8]) -> List<(Int, Flaw)> {
  _ = parse(kind, contents) catch malformed { return malformed.lines }
  []
}

test "printed treatments read back, with either line ending" (logged: List<Treatment>) {
  ending = each("\n", "\r\n")
  printed = logged.map(found => "{found.line()}{ending}").join("")
  expect actions_in(:treatments, "\u{feff}{printed}")
    == logged.map(found => Action.add_or_skip(found))
}

test "an add and a remove read back" (logged: Treatment) {
  contents = concat(["add\t{logged.line()}\nremove\t", logged.id.key(), "\r\n"])
  expect actions_in(:commands, contents) == [Action.add(logged), Action.remove(logged.id)]
}

test "empty lines are ignored, but counted" {
  expect actions_in(each(Kind.all), each("", "\n", "\r\n\n", "\u{feff}", "\u{feff}\r\n")).is_empty()
  expect parse(:treatments, "\n\r\na\t2027-03-01\tmow\n").lines
    == [Line { number: 3, action: :add_or_skip(mowing("a")) }]
}

test "only one byte-order mark is dropped, and only at the very start" {
  line = "\u{feff}a\t2027-03-01\tmow\n"
  marked = Action.add_or_skip(mowing("\u{feff}a"))
  expect actions_in(:treatments, "\u{feff}{line}{line}") == [marked, marked]
}

test "a note isn't trimmed or unquoted" {
  expect actions_in(:commands, "add\ta\t2027-03-01\tmow\t \"b\\t\" \n")
    == [Action.add(mowing("a", " \"b\\t\" "))]
}

test "a treatment has to obey add's rules" {
  (line, flaw) = each(
    (" ", Flaw.not_a_treatment),
    ("a\t2027-03-01", Flaw.not_a_treatment),
    ("a\t2027-03-01\tmow\tnote\t", Flaw.not_a_treatment),
    ("\t2027-03-01\tmow", Flaw.bad_plot),
    (" a\t2027-03-01\tmow", Flaw.bad_plot),
    ("a\t2027-02-30\tmow", Flaw.bad_date),
    ("a\t2027-3-1\tmow", Flaw.bad_date),
    ("a\t2027-03-01\t", Flaw.bad_name),
    ("a\t2027-03-01\tmow ", Flaw.bad_name),
    ("a\t2027-03-01\tmow\r\r", Flaw.bad_name),
    ("a\t2027-03-01\tmow\tb\rc", Flaw.bad_note),
    ("a\t2027-03-01\tmow\t\u{202e}", Flaw.bad_note),
  )

  expect flaws_in(:treatments, "{line}\n") == [(1, flaw)]
  expect flaws_in(:commands, "add\t{line}\n") == [(1, flaw)]
}

test "every malformed line is named, in order" {
  contents = concat([
    "remove\ta\t2027-03-01\tmow\t\n\nadd\ta\t2027-03-01\tmow\nAdd\ta\t2027-03-01\tmow\n",
    [0xff, '\n'],
    each("add\ta\t2027-03-01\tmow\tcut of", "\r"),
  ])

  expect flaws_in(:commands, contents)
    == [(1, Flaw.not_an_id), (4, Flaw.unknown_command), (5, Flaw.not_utf8), (6, Flaw.unended)]
}
