// Reads a sheet, which has a line for each treatment to log or remove.
import time { Date }
import ./node
import ./treatment { Id, Name, Note, Treatment }

// `import` reads a sheet of treatments, and `apply` a sheet of commands.
pub type Kind = treatments | commands

pub type Action =
  | add(Treatment)
  | add_or_skip(Treatment)  // It's skipped if it's already logged with the same note.
  | remove(Id)

// Lines count from 1, and the empty ones count too.
pub data Line { number: Int, action: Action }
pub data Sheet { kind: Kind, lines: List<Line> }

pub fn Sheet.may_make_log(self) -> Bool { @kind is :treatments }

pub table Flaw    | message: Str {
  unended         | "it has no line ending, so it may have been cut off"
  not_utf8        | "it isn't UTF-8"
  too_long        | "it's too long to store"
  unknown_command | "expected add or remove, and then a tab"
  not_a_treatment | "expected a plot, a date, a name and perhaps a note, with tabs between"
  not_an_id       | "expected just a plot, a date and a name to remove, with tabs between"
  bad_plot        | "a plot can't be empty, start or end with a space, or have control characters"
  bad_date        | "expected a date that exists, as YYYY-MM-DD"
  bad_name        | "a name can't be empty, start or end with a space, or have control characters"
  bad_note        | "a note can't have line breaks or control characters"
}

// The number and the flaw of each malformed line, in order.
pub data Malformed { lines: List<(Int, Flaw)> }

pub fn Malformed.messages(self) -> List<Text> {
  @lines.map(((number, flaw)) => "line {number}: {flaw.message}")
}

const byte_order_mark = "\u{feff}"

pub fn parse(kind: Kind, contents: [u8]) -> Sheet {
  rows = (contents.strip_prefix(byte_order_mark) else contents).split('\n').list()
  var lines = List<Line>(), flaws = List<(Int, Flaw)>()
  for index, row in rows[..rows.size - 1] {
    bytes = row.strip_suffix("\r") else row
    if bytes.is_empty() { continue }
    action = parse_action(kind, bytes) catch flaw {
      flaws.push((index + 1, flaw))
      continue
    }

    lines.push(Line { number: index + 1, action })
  }

  if not rows[rows.size - 1].is_empty() { flaws.push((rows.size, Flaw.unended)) }
  if not flaws.is_empty() { fail Malformed { lines: flaws } }
  Sheet { kind, lines }
}

fn parse_action(kind: Kind, bytes: [u8]) -> Action {
  // A line that `scan` or `salvage` printed reads back as its treatment.
  claim every printed: Treatment {
    if kind is :treatments
        and bytes == treatment.line_of(printed)
        and bytes.size <= node.max_field_size {
      succeeds and result == :add_or_skip(printed)
    }
  } by {
    treatment.a_line_splits_into_its_parts(printed)
  }

  if bytes.size > node.max_field_size { fail Flaw.too_long }
  text = bytes.utf8() else fail Flaw.not_utf8
  fields = text.split('\t').list()
  if kind is :treatments { return :add_or_skip(parse_treatment(fields)) }

  match fields {
    ["add", ..] => :add(parse_treatment(fields[1..]))
    ["remove", plot, date, name] => :remove(parse_id(plot, date, name))
    ["remove", ..] => fail Flaw.not_an_id
    else => fail Flaw.unknown_command
  }
}

fn parse_treatment(fields: [Str]) -> Treatment {
  if not 3 <= fields.size <= 4 { fail Flaw.not_a_treatment }
  id = parse_id(fields[0], fields[1], fields[2])
  Treatment { id, note: Note.of(fields.get(3) else "") else fail Flaw.bad_note }
}

fn parse_id(plot: Str, date: Str, name: Str) -> Id {
  Id {
    plot: Name.of(plot) else fail Flaw.bad_plot,
    date: Date.parse(date) else fail Flaw.bad_date,
    name: Name.of(name) else fail Flaw.bad_name,
  }
}
