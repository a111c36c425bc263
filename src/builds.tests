// The ground and the station won't always run the same build. These patches were made by the first
// build that wrote their format, so don't record them again to get a test to pass. A change to how
// they're read, which includes every detail of the prediction, needs a new format byte.
import codec
import random
import xxh
import ./delta
import ./patch

data Recording { old_text: Text, new_text: Text, hex: Text }

const first_recordings: List<Recording> = [
  // Nothing changes.
  Recording { old_text: "a 0 10\n", new_text: "a 0 10\n", hex: "c5d16fa0cd3d80ae167f80" },
  // A push uses up slack.
  Recording {
    old_text: "d 40 5 after:c\nc 20 10 after:b+0\nb 10 10 with:a+10\na 0 10\n",
    new_text: "d 45 5 after:c\nc 35 10 after:b+0\nb 25 10 with:a+10\na 15 10\n",
    hex: "c59e330842501a9c0c7d39bb",
  },
  // Only a task without slack is pulled.
  Recording {
    old_text: "a 0 10\nb 10 5 after:a\nc 30 5 after:b\n",
    new_text: "a -4 10\nb 6 5 after:a\nc 30 5 after:b\n",
    hex: "c519d88575f189bfc47d49e0",
  },
  // Planners who never pull.
  Recording {
    old_text: "a 0 10\nb 10 5 after:a\nc 15 5 after:b\n",
    new_text: "a 0 4\nb 10 5 after:a\nc 15 5 after:b\n",
    hex: "c54b50441777603f665482469ae0",
  },
  // Planners who keep their slack.
  Recording {
    old_text: "a 0 10\nb 15 5 after:a\nc 30 5 after:b\n",
    new_text: "a 3 10\nb 18 5 after:a\nc 33 5 after:b\n",
    hex: "c518b7db6584db133d7b292c",
  },
  // A broken link keeps its largest overlap.
  Recording {
    old_text: "a 0 13\nb 0 10\nc 10 5 after:a with:a+11 after:b\n",
    new_text: "a 5 13\nb 0 10\nc 15 5 after:a with:a+11 after:b\n",
    hex: "c566cc2fa50eb6a77c7d4ab0",
  },
  // A circle is cut.
  Recording {
    old_text: "a 0 10 after:c\nb 10 10 after:a\nc 20 10 after:b after:c after:x\n",
    new_text: "a 5 10 after:c\nb 15 10 after:a\nc 25 10 after:b after:c after:x\n",
    hex: "c5abb6a9b711b1cf687d22ac",
  },
  // The second crew member changes their order.
  Recording {
    old_text: "a 0 10 crew:bo\nb 20 10 crew:ana\nc 10 10 crew:ana crew:bo\nd 10 0 crew:ana\n",
    new_text: "a 0 10 crew:bo\nb 0 10 crew:ana\nc 10 10 crew:ana crew:bo\nd 10 0 crew:ana\n",
    hex: "c5b84822218b88129674948691cf80",
  },
  // Every kind of edit.
  Recording {
    old_text: "# Monday\r\ngone 0 1\r\na 0 10 crew:ana\r\nb 10 5 after:a # x\r\n",
    new_text: "# Tuesday\r\nrun-1 10 2 crew:ana\r\na 0 10 crew:ana\r\nb 10 6 after:a # x\r\nrun-2 12 2 crew:ana",
    hex: "c51d5897c5f0abc95fb1120a8eacae6a988172366cc8e4eadc5a624060406440c6e4caee74c2dcc21a14425c644060406440c6e4caee74c2dcc3ea42",
  },
  // Lines listed by start.
  Recording {
    old_text: "c 0 1\nb 1 1\na 2 1\nd 3 1\n",
    new_text: "d 1 1\nb 2 1\na 2 1\nc 9 1\n",
    hex: "c576c20bb0b9ecf1427de62b2750",
  },
  // Lines listed by start and name.
  Recording {
    old_text: "c 0 1\nb 1 1\na 2 1\nd 3 1\n",
    new_text: "d 1 1\na 2 1\nb 2 1\nc 9 1\n",
    hex: "c576c20bb0b2c341877de62b2768",
  },
  // The ends of time.
  Recording {
    old_text: "a 999999999999999999 0\nb -999999999999999999 0 after:a\n",
    new_text: "a -999999999999999999 0\nb 999999999999999999 0 after:a\n",
    hex: "c5169cb25ae9b0c5327da0fef05b59d3b1ffff70205e0b6b3a763ffff180",
  },
]

test "this build applies the first build's patches" {
  recording = first_recordings[each(0..first_recordings.size)]
  bytes = codec.from_hex(recording.hex) else panic("a recording is in hex")
  expect delta.apply(recording.old_text, bytes) == recording.new_text.bytes
}

test "this build makes the patches that the first build applies" {
  recording = first_recordings[each(0..first_recordings.size)]
  expect codec.hex(delta.diff(recording.old_text, recording.new_text, :first)) == recording.hex
}

const second_recordings: List<Recording> = [
  // A circle is cut at its stray link.
  Recording {
    old_text: "a 0 10 after:d\nb 10 5 after:a\nc 10 5 after:a\nd 15 5 after:b after:c\n",
    new_text: "a 7 10 after:d\nb 17 5 after:a\nc 17 5 after:a\nd 22 5 after:b after:c\n",
    hex: "c6b26af0435effdf8c7d4bb0",
  },
  // Milestones that tie follow their links.
  Recording {
    old_text: "eva 0 10 crew:ana\nlog 10 0 crew:ana after:seal\nseal 10 0 crew:ana\n",
    new_text: "eva 7 10 crew:ana\nlog 17 0 crew:ana after:seal\nseal 17 0 crew:ana\n",
    hex: "c66e63500d1b5e092b7d4bb0",
  },
  // A task doesn't wait for its marker.
  Recording {
    old_text: "air 0 10\neva 10 60 crew:ana after:air\ncall 10 0 crew:ana with:eva\n",
    new_text: "air 7 10\neva 17 60 crew:ana after:air\ncall 17 0 crew:ana with:eva\n",
    hex: "c64c613eb99b3e39e77d4bb0",
  },
]

const third_recordings: List<Recording> = [
  // A task waits for morning, and then for a pass.
  Recording {
    old_text: "day 0 100 opens:ana every:200\npass 5 20 opens:w every:70\na 50 40 crew:ana\nb 90 10 crew:ana\nc 215 5 crew:ana during:w\n",
    new_text: "day 0 100 opens:ana every:200\npass 5 20 opens:w every:70\na 60 40 crew:ana\nb 200 20 crew:ana\nc 220 5 crew:ana during:w\n",
    hex: "c7a3a2c1ba1c4ef92153902b465d3193",
  },
  // An opening moves a task that's listed before it, but not one that didn't fit.
  Recording {
    old_text: "t 10 5 during:w\nu 0 5 during:w\np 10 5 opens:w\n",
    new_text: "t 30 5 during:w\nu 0 5 during:w\np 30 5 opens:w\n",
    hex: "c75061b5007fe517727d31d180",
  },
  // One task fits after 100 jumps, and the other would need 101.
  Recording {
    old_text: "a 0 1 opens:a every:20\nb 10 1 opens:b every:20\nc 1001 1 opens:a opens:b\n",
    new_text: "a 0 1 opens:a every:20\nb 10 1 opens:b every:20\nc 1001 1 opens:a opens:b\nt 1001 1 with:b during:a during:b\nu 0 1 during:a during:b\n",
    hex: "c76448e5c4ef7b73d96d9bdd080c080c481dda5d1a0e9888191d5c9a5b99ce9848191d5c9a5b99ce9882a6322ea40604063f",
  },
  // The search passes the end of time, and then its own limit.
  Recording {
    old_text: "a 0 1 opens:a every:999999999999999999\nb 1 1 opens:b every:999999999999999999\n",
    new_text: "a 0 1 opens:a every:999999999999999999\nb 1 1 opens:b every:999999999999999999\nt 0 1 after:b+999999999999999999 during:a\nu 0 1 during:a during:b\n",
    hex: "c79bfb7cac544f208b6d9d4e84060406240c2cce8cae474c45672727272727272727272727272727272727240c8eae4d2dcce74c215467752030203120647572696e673a6120647572696e673a62d303fbc16d674ec7fffde0",
  },
]

const clock_recordings: List<Recording> = [
  // A task is pushed on the day after its leader's.
  Recording {
    old_text: "a 045/23:50 10\nb 046/00:00 5 after:a\n",
    new_text: "a 046/00:10 10\nb 046/00:20 5 after:a\n",
    hex: "c84bd1f131acb10c0d7d4e8c",
  },
  // Every notation, a day that gains a digit, and a start that leaves the clock.
  Recording {
    old_text: "a 0 1\nb 0/00:01 1\nc 9/23:59 1\nd 999/23:59 1\n",
    new_text: "a 000/00:00 1\nb 1 1\nc 10/00:00 1\nd 1440000 1\ne 05/00:00 1\nf 5/00:00 1\n",
    hex: "c811a908b10ad0a1ee5ace8cece8c1b24ca406440621577662031c83371f840f",
  },
  // A task doesn't wait for its marker.
  Recording {
    old_text: "air 0/00:00 10\neva 0/00:10 60 crew:ana after:air\ncall 0/00:10 0 crew:ana with:eva\n",
    new_text: "air 0/00:07 10\neva 0/00:17 60 crew:ana after:air\ncall 0/00:17 0 crew:ana with:eva\n",
    hex: "c9a89700823bac709e7d4bb0",
  },
  // A task waits for morning.
  Recording {
    old_text: "day 045/06:00 840 opens:ana every:1440\na 045/18:00 60 crew:ana\nb 045/19:00 60 crew:ana\n",
    new_text: "day 045/06:00 840 opens:ana every:1440\na 045/18:30 60 crew:ana\nb 046/06:00 60 crew:ana\n",
    hex: "ca2a8a586a30c24e537d23f3",
  },
]

const seventh_recordings: List<Recording> = [
  // A knot moves as one.
  Recording {
    old_text: "prep 0 30 crew:ana\ngo 30 0 crew:ana with:eva\nlog 30 0 crew:ana after:go\neva 30 60 crew:ana\n",
    new_text: "prep 10 30 crew:ana\ngo 40 0 crew:ana with:eva\nlog 40 0 crew:ana after:go\neva 40 60 crew:ana\n",
    hex: "cb1b940a5053c139d07d4c98",
  },
  // Tied milestones keep the order of their lines.
  Recording {
    old_text: "prep 0 30\nwatch 30 20 crew:bo after:go\nready 30 0 crew:ana after:prep\ngo 30 0 crew:ana\nday 0 1000 opens:ana\n",
    new_text: "prep 10 30\nwatch 40 20 crew:bo after:go\nready 40 0 crew:ana after:prep\ngo 40 0 crew:ana\nday 0 1000 opens:ana\n",
    hex: "cb479788cb15b7af3a7d4c98",
  },
  // A knot waits for morning, in clock times.
  Recording {
    old_text: "day 045/06:00 840 opens:ana every:1440\nprep 045/18:00 30 crew:ana\ngo 045/18:30 0 crew:ana with:eva\nlog 045/18:30 0 crew:ana after:go\neva 045/18:30 60 crew:ana\n",
    new_text: "day 045/06:00 840 opens:ana every:1440\nprep 045/19:00 30 crew:ana\ngo 046/06:00 0 crew:ana with:eva\nlog 046/06:00 0 crew:ana after:go\neva 046/06:00 60 crew:ana\n",
    hex: "cceee419132b67daac7d211c60",
  },
]

test "this build makes and applies each later format's first patches" {
  later = second_recordings + third_recordings + clock_recordings + seventh_recordings
  recording = later[each(0..later.size)]
  bytes = codec.from_hex(recording.hex) else panic("a recording is in hex")
  expect delta.apply(recording.old_text, bytes) == recording.new_text.bytes
  expect delta.diff(recording.old_text, recording.new_text) == bytes
}

// The digests below depend on every draw from here on, so no other test shares these helpers.
data Row { id: Int, start: Int, rest: Text }

// Small numbers make ties, circles and broken or dangling links common.
fn drawn_row(edit rng: random.Rng, id: Int) -> Row {
  var rest = "{rng.below(6)}"
  for _ in 0..rng.below(4) {
    rest.add(match rng.below(3) {
      0 => " after:t{rng.below(14)}+{rng.below(3)}"
      1 => " with:t{rng.below(14)}+{rng.below(3)}"
      else => " crew:c{rng.below(3)}"
    })
  }

  Row { id, start: rng.below(30) - 5, rest }
}

fn drawn_revision(edit rng: random.Rng, rows: [Row]) -> List<Row> {
  var revised = List<Row>()
  delay = rng.below(9) - 4
  for row in rows {
    match rng.below(12) {
      0 => {}
      1 => revised.push(drawn_row(edit rng, row.id))
      2 | 3 => revised.push(Row { ..row, start: rng.below(30) })
      4 | 5 => revised.push(row)
      else => revised.push(Row { ..row, start: row.start + delay })
    }
  }

  for id in rows.size..rows.size + rng.below(3) { revised.push(drawn_row(edit rng, id)) }
  match rng.below(4) {
    0 => rng.shuffle(edit revised)
    1 => revised.sort_by(row => row.start)
    2 => revised.sort_by(row => (row.start, "t{row.id}"))
    else => {}
  }

  revised
}

fn text_of(rows: [Row]) -> Text {
  rows.map(row => "t{row.id} {row.start} {row.rest}\n").join("")
}

// Between them, these depend on details that are too many to record by hand, such as how ties are
// broken and where each circle is cut. If only the sender's choices are meant to change, first save
// these patches, so that the receiver is still tested on them.
test "a thousand tangled revisions get the first build's patches, and are rebuilt from them" {
  var rng = random.new(1), digest: u64 = 0
  for _ in 0..1000 {
    var rows = List<Row>()
    for id in 0..rng.below(14) { rows.push(drawn_row(edit rng, id)) }
    (old_text, new_text) = (text_of(rows), text_of(drawn_revision(edit rng, rows)))
    bytes = delta.diff(old_text, new_text, :first)
    expect delta.apply(old_text, bytes) == new_text.bytes
    digest = xxh.xxh64(bytes, digest)
  }

  expect digest == 15325367058198218139
}

// The patch from before the seventh format is still sent, unless that format saves corrections.
fn expect_earlier_or_cheaper(sent: [u8], earlier: [u8]) {
  counts = [earlier, sent].map(bytes => patch.decode(bytes).surprises.corrections.size)
  expect sent == earlier or (sent[0] == 0xcb and counts[1] < counts[0])
}

// Most tasks are milestones that start together, so the second format is often the better one.
test "a thousand revisions with many ties get the second format's first patches" {
  var rng = random.new(2), digest: u64 = 0, in_second_format = 0
  for _ in 0..1000 {
    var rows = List<Row>()
    for id in 0..14 {
      row = drawn_row(edit rng, id)
      rest = if rng.chance(0.6) { "0" + row.rest[1..] } else { row.rest }
      rows.push(Row { id, start: rng.below(4), rest })
    }

    (old_text, new_text) = (text_of(rows), text_of(drawn_revision(edit rng, rows)))
    bytes = delta.diff(old_text, new_text, :third)
    expect_earlier_or_cheaper(delta.diff(old_text, new_text), bytes)
    expect delta.apply(old_text, bytes) == new_text.bytes
    digest = xxh.xxh64(bytes, digest)
    in_second_format += Int(bytes[0] == 0xc6)
  }

  expect in_second_format == 114
  expect digest == 2475274900399741482
}

// Some tasks become openings of the crew members' windows, so links lead to those too.
test "a thousand tangled revisions with windows get the third format's first patches" {
  var rng = random.new(3), digest: u64 = 0
  for _ in 0..1000 {
    var rows = List<Row>()
    for id in 0..14 {
      var row = drawn_row(edit rng, id)
      if id == 0 or rng.chance(0.2) {
        row.rest = "{rng.below(12)} opens:c{rng.below(4)}"
        if rng.chance(0.6) { row.rest.add(" every:{1 + rng.below(15)}") }
      } else if rng.chance(0.3) {
        row.rest.add(" during:c{rng.below(4)}")
      }

      rows.push(row)
    }

    (old_text, new_text) = (text_of(rows), text_of(drawn_revision(edit rng, rows)))
    bytes = delta.diff(old_text, new_text, :third)
    expect_earlier_or_cheaper(delta.diff(old_text, new_text), bytes)
    expect delta.apply(old_text, bytes) == new_text.bytes
    digest = xxh.xxh64(bytes, digest)
  }

  expect digest == 3668035545220371068
}

// Nearly all the tasks tie, and their links have no lags, so knots are common.
test "a thousand revisions with knots get the seventh format's first patches" {
  var rng = random.new(4), digest: u64 = 0, in_seventh_format = 0
  for _ in 0..1000 {
    var rows = List<Row>()
    for id in 0..14 {
      rest = drawn_row(edit rng, id).rest.replace("+1", "").replace("+2", "")
      duration = if rng.chance(0.7) { "0" } else { rest[..1] }
      rows.push(Row { id, start: rng.below(2), rest: "{duration}{rest[1..]} crew:c{rng.below(3)}" })
    }

    if rng.chance(0.3) { rows[0].rest = "4 opens:c0 every:5" }
    moved = rows.map(row => Row { ..row, start: row.start + 3 })
    revised = if rng.chance(0.5) { moved } else { drawn_revision(edit rng, rows) }
    (old_text, new_text) = (text_of(rows), text_of(revised))
    bytes = delta.diff(old_text, new_text)
    expect_earlier_or_cheaper(bytes, delta.diff(old_text, new_text, :third))
    expect delta.apply(old_text, bytes) == new_text.bytes
    digest = xxh.xxh64(bytes, digest)
    in_seventh_format += Int(bytes[0] == 0xcb)
  }

  expect in_seventh_format == 174
  expect digest == 11533586610380606887
}
