// A CSV list of the wedges that could slide, so that the geologist can go and look at them.
//
// It may have millions of rows, so it's made a few pieces at a time, on all cores.
import file_changes
import ./listing_csv { Opening, RowBuffer, Wording }
import ./rock_mass { RockMass }
import ./sliders { Candidates, Sieve }
import ./survey { Wall }
import ./wedge { Face, Rock }

// A piece lists the wedges among this many pairs. Smaller pieces take less memory, but the cores
// have to wait for each other more often.
const piece_pairs = 8192
const pieces_at_once = 9

// `counted` has the number of pairs that the report calls able to slide, for each wall.
pub type Listing {
  rock: read Rock,
  walls: [Wall],
  faces: List<Face>,
  counted: [Int],
  sieve: Sieve,
  wording: Wording,
}
  claim @sieve.is_for(@rock) and every face in @faces { wedge.is_unit(face.normal) }

pub fn Listing.new(mass: RockMass, walls: [Wall], counted: [Int]) -> Listing {
  require counted.size == walls.size

  rock = mass.groups.rock
  faces = walls.map(wall => Face.checked(wall.slope, wall.dip_direction))
  wording = Wording(mass.fractures(), mass.sets)
  Listing { rock, walls, faces, counted, sieve: Sieve(rock), wording }
}

// The list and the counts are worked out in different ways, so this checks both.
fn Listing.check(self, listed: [Int]) {
  if listed != @counted { panic("the list of wedges differs from the counts") }
}

// The pairs of one fracture with those from `start` up to `end`, against one wall.
data Span { wall: Size, first: Size, start: Size, end: Size }

// `sizes` has the number of rows that each span made.
data Piece {
  spans: List<Span> = [],
  sizes: List<Int> = [],
  rows: RowBuffer = RowBuffer(),
  found: Candidates = Candidates(),
}

fn Piece.fill(edit self, listing: Listing) {
  @rows.clear()
  @sizes.clear()
  for span in @spans {
    wall = listing.walls[span.wall]
    face = listing.faces[span.wall]
    opening = Opening(listing.wording, wall, span.first)
    var start = span.start, size = 0
    while start < span.end {
      start = @found.find(listing.sieve, listing.rock, face, span.first, start, span.end)
      size += @rows.add(listing.wording, listing.rock, opening, @found)
    }

    @sizes.push(size)
  }
}

// The next pair to be listed.
type Cursor { wall: Size = 0, first: Size = 0, second: Size = 1 }

fn Cursor.next_spans(edit self, listing: Listing, pairs: Int) -> List<Span> {
  count = listing.rock.planes.size
  var spans = List<Span>(), left = pairs
  while left > 0 and @wall < listing.walls.size and count >= 2 {
    end = min(@second + left, count)
    spans.push(Span { wall: @wall, first: @first, start: @second, end })
    left -= end - @second
    self = if end < count {
      Cursor { ..self, second: end }
    } else if @first + 2 < count {
      Cursor { wall: @wall, first: @first + 1, second: @first + 2 }
    } else {
      Cursor { wall: @wall + 1 }
    }
  }

  spans
}

// Fills the next pieces, on all cores, and adds their rows to each wall's number in `listed`.
// Returns false if there was nothing left to list.
fn Cursor.fill(
  edit self,
  edit pieces: [Piece],
  edit listed: [Int],
  listing: Listing,
  pairs_in_piece: Int,
) -> Bool {
  for edit piece in pieces { piece.spans = @next_spans(listing, pairs_in_piece) }
  pieces.parallel_each((_, edit piece) => piece.fill(listing))
  for piece in pieces {
    for i, span in piece.spans { listed[span.wall] += piece.sizes[i] }
  }

  pieces.any(piece => not piece.spans.is_empty())
}

// Takes turns at filling pieces and passing them on. This suits a pipe, where `add` may wait.
pub fn Listing.stream<E>(self, add: fn([u8]) fails E, pairs_in_piece: Int = piece_pairs) {
  require pairs_in_piece > 0
  claim if succeeds { Listing.check called }

  add(@wording.header())
  var cursor = Cursor {}, pieces = List.filled(pieces_at_once, Piece {})
  var listed = List.filled(@walls.size, 0)
  while cursor.fill(edit pieces, edit listed, self, pairs_in_piece) {
    for piece in pieces { add(piece.rows.text()) }
  }

  @check(listed)
}

// A Writer passes its bytes on once it has this many. The system takes them more quickly if they
// end exactly there, and so fill whole pages.
const write_size = 256 * 1024

fn add_aligned(edit out: file_changes.Writer, bytes: [u8]) {
  head = bytes.first_items(write_size - out.position() % write_size)
  out.add(head)
  for chunk in bytes[head.size..].chunks(write_size) { out.add(chunk) }
}

// Writes some pieces while the other cores fill the next, so that the disk is never idle.
pub fn Listing.write(self, edit out: file_changes.Writer) {
  claim if succeeds { Listing.check called }

  out.add(@wording.header())
  var cursor = Cursor {}, rounds = List.filled(2, List.filled(pieces_at_once, Piece {}))
  var listed = List.filled(@walls.size, 0)
  _ = rounds.pipeline(
    Int.max_value(),
    (_, edit pieces) => cursor.fill(edit pieces, edit listed, self, piece_pairs),
    (_, edit pieces) => {
      for piece in pieces { add_aligned(edit out, piece.rows.text()) }
    },
  )

  @check(listed)
}
