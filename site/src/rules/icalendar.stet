// Writes all-day events in the format that calendar apps import (RFC 5545).
import time { Date }

const longest_line = 75

pub data DayEvent { date: Date, summary: Text, description: Text }

// An event's id comes from its date, so importing a plan twice doesn't double it.
pub fn write(events: [DayEvent], written_on: Date) -> Text {
  var lines: List<Text> = ["BEGIN:VCALENDAR", "VERSION:2.0", "PRODID:-//Greenhouse Relay Tree//EN"]
  for event in events {
    lines += [
      "BEGIN:VEVENT",
      "UID:greenhouse-relay-tree-{digits(event.date)}",
      "DTSTAMP:{digits(written_on)}T000000Z",
      "DTSTART;VALUE=DATE:{digits(event.date)}",
      "SUMMARY:{escaped(event.summary)}",
      "DESCRIPTION:{escaped(event.description)}",
      "END:VEVENT",
    ]
  }

  lines.push("END:VCALENDAR")
  lines.map(line => folded(line)).join("")
}

fn digits(date: Date) -> Text { "{date}".replace("-", "") }

// The format has no way to write a control character, apart from a line break.
fn escaped(text: Str) -> Text {
  var output = ""
  for char in text.chars {
    match char {
      '\\' | ';' | ',' => output.add("\\{char}")
      '\n' => output.add("\\n")
      '\r' => {}
      else => output.push_char(if char < ' ' or char == '\u{7f}' { ' ' } else { char })
    }
  }

  output
}

// A long line goes on after a line break and a space, and is never cut inside a character.
fn folded(line: Str) -> Text {
  var output = "", length = 0
  for char in line.chars {
    piece = "{char}"
    if length + piece.size > longest_line {
      output.add("\r\n ")
      length = 1
    }

    output.add(piece)
    length += piece.size
  }

  output + "\r\n"
}

expect escaped("a;b,c\\d\r\ne") == `a\;b\,c\\d\ne`
expect escaped("Cold\u{b}frame") == "Cold frame"

test "a file has every line that a calendar app requires" {
  date = Date { year: 2027, month: 4, day: 3 }
  file = write([DayEvent { date, summary: "Vine, Fern", description: "AA; C" }], date.with_day(1))
  expect file.replace("\r\n", "|")
    == "BEGIN:VCALENDAR|VERSION:2.0|PRODID:-//Greenhouse Relay Tree//EN|BEGIN:VEVENT|"
      + "UID:greenhouse-relay-tree-20270403|DTSTAMP:20270401T000000Z|DTSTART;VALUE=DATE:20270403|"
      + `SUMMARY:Vine\, Fern|DESCRIPTION:AA\; C|END:VEVENT|END:VCALENDAR|`
}

test "a folded line is short, and unfolds to what it was" (piece: Text, count: u8) {
  line = escaped("é{piece}").repeat(count % 40)
  expect folded(line).split_text("\r\n").all(part => part.size <= 75)
  expect folded(line).replace("\r\n ", "") == line + "\r\n"
}

test "whatever is in a name, a file has the same lines and no control characters" (name: Text) {
  date = Date { year: 2027, month: 4, day: 3 }
  file = write([DayEvent { date, summary: name, description: name }], date)
  lines = file.replace("\r\n ", "").split_text("\r\n")
  expect lines.size == 12 and lines.all(line => line.bytes.all(it => it >= 32 and it != 127))
}
