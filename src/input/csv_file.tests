import random
import sim
import /src/survey { FractureSet }
import ./fractures_file
import ./sets_file
import ./walls_file

// What someone might type in a column of notes, with no thought for CSV's quotes.
const typed_notes: List<Text> = [
  "", "wet", "\"", "\"", "\"wet", "\"wet, rough", "gap of 5\"", "\"wet, rough\"", "\"\"",
]

// It will do for fractures or for walls. It has a header and then `count` lines of measurements.
fn typed_file(count: Int) -> Text {
  places = List.filled_by(1 + Sim.below(2), _ => Sim.below(6))
  ending: Text = sim.one_of(["\n", "\r\n", "\n\n"])
  var text = ""
  for line in 0..=count {
    var cells: List<Text> = if line == 0 {
      ["name", "slope", "dip", "dip_direction", "friction"]
    } else {
      ["N{line}", "60", "45.5", " 180", "30"]
    }

    for place in places { cells.insert(place, sim.one_of(typed_notes)) }
    text.add(cells.join(",") + ending)
  }

  text
}

test "whatever is typed in the notes, each line is read or else the file is refused" (size: u8) {
  count = 2 + Int(size % 3)
  for _ in 0..40 {
    text = typed_file(count)
    expect (fractures_file.parse(text).size catch _ { count }) == count
    expect (walls_file.parse(text).size catch _ { count }) == count
  }
}

// The columns that each file is tried with: those with numbers, and those with whatever was typed.
table Input | measured: Str                            | typed: Str {
  fractures | "dip,dip_direction,friction"             | "id,rock,infill,logger"
  walls     | "slope,dip_direction"                    | "name,bench,road,logger"
  sets      | "name,dip,dip_direction,radius,friction" | "note"
}

// The direction in each row that's read, or else the line that the refusal names.
fn Input.outcome(self, text: Str) -> Text {
  directions = match self {
    :fractures => fractures_file.parse(text).map(row => F64(row.dip_direction))
    :walls => walls_file.parse(text).map(row => F64(row.dip_direction))
    :sets => sets_file.parse(text).map(row => F64(row.dip_direction))
  } catch e {
    return "line {"{e}".cut_text(", on line ").1?.cut(' ').0 else "unknown"}"
  }

  "{directions}"
}

fn is_row_by_itself(line: Str, width: Size) -> Bool {
  rows = csv.rows(line, ',') catch _ { return false }
  not line.has('\r') and rows.map(row => row.size) == [width]
}

const broken_notes: List<Text> = ["\"a\nb\"", "\"a\r\nb\"", "\"a\rb\"", "a\rb", "\"\n\""]

test "one line is one row: each is read, or the first that isn't a row is named" (seed: u64) {
  var rng = random.new(seed)
  for turn in 0..30 {
    input = Input.all[turn % Input.all.size]
    typed = input.typed.split(',').list()
    var columns = input.measured.split(',').list() + typed[..1 + rng.below(typed.size)]
    if rng.below(2) == 0 { rng.shuffle(edit columns) }
    notes: List<Text> = match rng.below(4) {
      0 => ["\""]
      1 => ["\"", "wet"]
      2 => typed_notes + broken_notes
      else => ["", "wet", "\"wet, 5\"", "\"\"\"\""]
    }

    ending: Text = if rng.below(2) == 0 { "\n" } else { "\r\n" }
    var text = columns.join(",") + ending, directions = List<F64>()
    for row in 0..2 + rng.below(4) {
      cells = columns.map(name => if typed.has(name) {
        notes[rng.below(notes.size)]
      } else {
        Text("{row + 1}")
      })

      text.add(cells.join(",") + ending.repeat(1 + rng.below(2)))
      directions.push(F64(row + 1))
    }

    broken =
      text.lines().find_where(line => not (line.is_empty() or is_row_by_itself(line, columns.size)))
    expect input.outcome(text) == if broken is some(at) { "line {at + 1}" } else { "{directions}" }
  }
}

test "stray quotes that merge every two lines, the header too, are refused" {
  text = "a,name,slope,dip_direction,\"\n\",N1,60,180,b\nc,N2,60,180,\"\n\",N3,60,180,d\n"
  expect walls_file.parse(text) fails LineBreak { line: 1 }
}

test "a note or a heading of several lines is refused, even as a spreadsheet saves it" {
  note = each("wet\nrough", "wet, rough, open,\nplanar, stained", "gap:\r\n5\r\n0,5", "wet\rrough")
  (header, rows) = ("dip,dip_direction,friction", "1,2,3,\"1,2,3,4\"\n\n4,5,6")
  expect fractures_file.parse("{header},note\n{rows},\"{note}\"\n") fails LineBreak { line: 4 }
  expect fractures_file.parse("\n{header},\"{note}\"\n{rows},\n") fails LineBreak { line: 2 }
}

test "a stray quote mark is named where its row starts, whatever it runs into" {
  later = each("\"wet, rough\"", "\",x,y", "\",5\"", "\",\"")
  expect walls_file.parse(
    "slope,dip_direction,name\n1,2,\"\n3,4,B\n5,6,{later}\n"
  ) fails LineBreak { line: 2 }

  expect walls_file.parse("slope,dip_direction,\"\n3,4,B\n5,6,{later}\n") fails LineBreak {
    line: 1,
  }
}

// Unicode's white space, but for the two line breaks.
const spaces = "\t\u{b}\u{c} \u{85}\u{a0}\u{1680}\u{2000}\u{2001}\u{2002}\u{2003}\u{2004}\u{2005}"
  + "\u{2006}\u{2007}\u{2008}\u{2009}\u{200a}\u{2028}\u{2029}\u{202f}\u{205f}\u{3000}"

test "white space of any kind around any heading changes nothing, in any file" {
  space = each(spaces.char_list())
  pad = each("{space}", " {space} ")
  names: List<Text> = ["name", "dip", "Dip Direction", "radius", "friction", "id", "slope"]
  rows = "\nA,1,2,3,4,a,5\nB,6,7,8,9,b,10\n"
  (bare, padded) = (names.join(","), names.map(name => Text("{pad}{name}{pad}")).join(","))
  expect sets_file.parse(padded.split(',').list()[..5].join(",") + "\nA,1,2,3,4\n")
    == [FractureSet { name: "A", dip: 1.0, dip_direction: 2.0, radius: 3.0, friction: 4.0 }]
  expect fractures_file.parse(padded + rows) == fractures_file.parse(bare + rows)
  expect walls_file.parse(padded + rows) == walls_file.parse(bare + rows)
}
