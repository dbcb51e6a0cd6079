// Reads JSON strings as another language might have written them. What one means is a list of
// UTF-16 units, and not every such list is a Text.

import flatdoc { BadValue, Problems, TextPair, restore_from_text }
import json { Tree }

// A part of a JSON string, and the units that it stands for.
type Piece { source: Text, units: List<u16> }

fn pieces() -> List<Piece> {
  var all: List<Piece> = [
    Piece { source: "", units: [] },
    Piece { source: `\\`, units: `\`.to_utf16() },
    Piece { source: `\uDE00`, units: [0xde00] },
  ]
  for plain in ["ud83d", "😀", "\u{fffd}"] {
    all.push(Piece { source: plain, units: plain.to_utf16() })
  }

  for unit in [0, 0xd7ff, 0xd800, 0xdbff, 0xdc00, 0xdfff, 0xe000, 0xfeff, 0xfffd] {
    all.push(Piece { source: `\u` + unit.hex(4), units: [u16(unit)] })
  }

  all
}

// Where the string stands in the value.
type Position = whole | item | name

fn check(source: Str, units: [u16], position: Position) {
  text = Text.from_utf16(units)
  (written, value) = match position {
    :whole => ("\"{source}\"", Tree.text(text))
    :item => ("[\"{source}\"]", Tree.list([:text(text)]))
    :name => ("\{\"{source}\":null}", json.from_members([(text, :null)]))
  }

  if text.to_utf16() == units {
    expect restore_from_text([("", written)]) == value
  } else {
    refusal = Problems { bad_values: [BadValue { key: "" }] }
    expect restore_from_text([("", written)]) fails refusal
  }
}

test "a string comes back exactly, and is refused only if no Text can hold it" {
  all = pieces()
  position = each(Position.all)
  for x in all {
    for y in all {
      for z in all {
        check(x.source + y.source + z.source, x.units + y.units + z.units, position)
      }
    }
  }
}

test "half a surrogate pair is refused, and not replaced" {
  count = each(1, 2)
  pairs: List<TextPair> = [("id", `"x\ud83d"`), ("id", `"x\ud83e"`)]
  expected = Problems { bad_values: List.filled(count, BadValue { key: "id" }) }
  expect restore_from_text(pairs[..count]) fails expected
}
