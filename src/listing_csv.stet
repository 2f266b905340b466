// The rows of the list of wedges, as CSV.
//
// Most rows need no quotes, and are put together from text that's prepared once. Any other goes
// through the CSV writer.
import csv
import ./sets { Sets }
import ./sliders { Candidates }
import ./survey { Fracture, Wall }
import ./wedge { Line, Rock }

fn new_writer() -> csv.Writer { csv.Writer.for_people(',', line_ending: :lf) }

fn row_of(cells: [Str]) -> Text {
  var out = new_writer()
  for cell in cells { out.write_cell(cell) }
  out.end_row()
  out.take_text()
}

// Whether the CSV writer would leave these cells, and any after them, as they are.
fn are_bare(cells: [Str]) -> Bool {
  var row = cells.list()
  row.push("0")
  row_of(row) == row.map(cell => Text(cell)).join(",") + "\n"
}

// Text of up to n bytes. It's quicker to copy all n than just enough.
data Snippet<n> { bytes: [u8; n] = [0; n], size: u8 where it <= n = 0 }

fn snippet<n>(text: Str) -> Snippet<n>? {
  if text.size > n { return none }
  var bytes = [u8(0); n]
  bytes[..text.size].copy_from(text)
  Snippet { bytes, size: u8(text.size) }
}

// The bytes after the text are overwritten too.
inline fn Snippet.put<n>(self, edit row: [u8], at: Size) { row[at..][..n].copy_from(@bytes) }

const opening_room = 64
const id_room = 32
const angle_room = 8
const ending_room = 16
const sets_room = 64
const row_room = opening_room + id_room + 2 * angle_room + ending_room + sets_room

// A fracture's id with its comma, and its friction with a newline. Their bits put frictions in the
// same order as `min` does, with -0 below 0.
data Label { id: Snippet<id_room>, ending: Snippet<ending_room>, friction_bits: u64 }

// A fracture that needs the CSV writer has an empty label.
fn label_of(fracture: Fracture) -> Label {
  (friction, friction_bits) = ("{fracture.friction}", fracture.friction.ordered_bits())
  if snippet<id_room>("{fracture.id},") is some(id)
      and snippet<ending_room>("{friction}\n") is some(ending)
      and are_bare([fracture.id, friction]) {
    return Label { id, ending, friction_bits }
  }

  Label { id: Snippet {}, ending: Snippet {}, friction_bits }
}

// The last two cells of a row, from the comma before them. It's empty if they need the CSV writer.
fn set_cells_of(first: Str, second: Str) -> Snippet<sets_room> {
  if not are_bare([first, second]) { return Snippet {} }
  snippet<sets_room>(",{first},{second}\n") else Snippet {}
}

// `set_cells` goes by the first fracture's set, and then the second's.
pub type Wording {
  fractures: [Fracture],
  sets: Sets?,
  labels: List<Label>,
  set_cells: List<List<Snippet<sets_room>>>,
}

pub fn Wording.new(fractures: [Fracture], sets: Sets?) -> Wording {
  names = sets?.names else []
  set_cells = names.map(first => names.map(second => set_cells_of(first, second)))
  Wording { fractures, sets, labels: fractures.map(label_of), set_cells }
}

pub fn Wording.header(self) -> Text {
  var cells: List<Str> = ["wall", "first", "second", "trend", "plunge", "friction"]
  if @sets is not none { cells.append(["first_set", "second_set"]) }
  row_of(cells)
}

fn Wording.plain_row(self, wall: Wall, first: Size, second: Size, line: Line) -> Text {
  (a, b) = (@fractures[first], @fractures[second])
  (trend, plunge) = (line.trend().to_fixed(2), line.plunge().to_fixed(2))
  friction = "{min(a.friction, b.friction)}"
  var cells: List<Str> = [wall.name, a.id, b.id, trend, plunge, friction]
  if @sets is some(known) { cells.append([known.name_of(first), known.name_of(second)]) }
  row_of(cells)
}

// Each fracture's set, and the cells that each set makes with this fracture's. With no sets, both
// are empty.
fn Wording.sets_with(self, first: Size) -> ([Size], [Snippet<sets_room>]) {
  known = @sets else return ([], [])
  (known.places, @set_cells[known.places[first]])
}

// What the rows of one wall and one first fracture start with, unless they need the CSV writer.
pub type Opening { wall: read Wall, first: Size, text: Snippet<opening_room>? }

pub fn Opening.new(wording: Wording, wall: Wall, first: Size) -> Opening {
  if wording.labels[first].id.size == 0 or not are_bare([wall.name]) {
    return Opening { wall, first, text: none }
  }

  Opening { wall, first, text: snippet("{wall.name},{wording.fractures[first].id},") }
}

// An angle as text, such as "123.45,", from the lowest byte up, with its size in the top three
// bits. It's 0 for a number that stands in for an angle.
fn angle_text(hundredths: Int) -> u64 {
  if hundredths >= sliders.unsure { return 0 }
  text = "{hundredths / 100}.{(hundredths % 100).zero_pad(2)},"
  text.bytes.load_le64_padded() | (u64(text.size) << 61)
}

const angle_texts: List<u64> = List.filled_by(sliders.cannot_slide + 1, angle_text)

inline fn put_angle(edit row: [u8], at: Size, text: u64) -> Size {
  row.store_le64(at, text)
  at + Int(text >> 61)
}

// The rows are in `bytes[..size]`. The rest is spare room, which is kept when they're cleared.
pub type RowBuffer { bytes: List<u8> = [], size: Size = 0 }

pub fn RowBuffer.new() -> RowBuffer { RowBuffer {} }
pub fn RowBuffer.clear(edit self) { @size = 0 }
pub fn RowBuffer.text(self) -> [u8] { @bytes[..@size] }

// Adds the candidates' rows from `from` on, and returns the first that needs a closer look.
simd fn RowBuffer.add_bare(
  edit self,
  wording: Wording,
  opening: Opening,
  found: Candidates,
  from: Size,
) -> Size {
  start = opening.text else return from
  start_size = Int(start.size)
  labels = wording.labels[..]
  first_bits = labels[opening.first].friction_bits
  (places, set_cells) = wording.sets_with(opening.first)
  @bytes.grow_to(@size + (found.size - from) * row_room, 0)
  edit out = @bytes[..]
  var at = @size, i = from
  while i < found.size {
    // On some machines, a load waits for the addresses of earlier stores. So loads come first.
    (trend, plunge) = (angle_texts[found.trend[i]], angle_texts[found.plunge[i]])
    second = found.second[i]
    label = labels[second]
    weaker = opening.first + Int(label.friction_bits < first_bits) * (second - opening.first)
    if trend == 0 or plunge == 0 or label.id.size == 0 { break }

    ending = labels[weaker].ending
    (id_size, ending_size) = (label.id.size, ending.size)
    edit row = out[at..][..row_room]
    start.put(edit row, 0)
    label.id.put(edit row, start_size)
    trend_end = put_angle(edit row, start_size + id_size, trend)
    plunge_end = put_angle(edit row, trend_end, plunge)
    ending.put(edit row, plunge_end)
    var row_size = plunge_end + ending_size
    if not set_cells.is_empty() {
      cells = set_cells[places[second]]
      if cells.size == 0 { break }

      cells.put(edit row, row_size - 1)  // They take the newline's place.
      row_size += cells.size - 1
    }

    at += row_size
    i += 1
  }

  @size = at
  i
}

// Returns how many rows it added.
pub fn RowBuffer.add(
  edit self,
  wording: Wording,
  rock: Rock,
  opening: Opening,
  found: Candidates,
) -> Int {
  var i = @add_bare(wording, opening, found, 0)
  var added = i
  while i < found.size {
    if found.plunge[i] != sliders.cannot_slide {
      (first, second) = (opening.first, found.second[i])
      line = wedge.intersect(rock.planes[first], rock.planes[second])
      row = wording.plain_row(opening.wall, first, second, line)
      @bytes.grow_to(@size + row.size, 0)
      @bytes[@size..][..row.size].copy_from(row)
      @size += row.size
      added += 1
    }

    from = i + 1
    i = @add_bare(wording, opening, found, from)
    added += i - from
  }

  added
}
