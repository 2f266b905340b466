// A CSV list of the wedges that could slide, so that the geologist can go and look at them.
//
// It may have millions of rows, so it's made a few pieces at a time, on all cores.
import file_changes
import ./rows { Opening, Rows, Wording }
import ./sliders { Candidates, Sieve }
import ./survey { Fracture, Wall }
import ./wedge { Face, Rock }

// A piece lists the wedges among this many pairs. Smaller pieces take less memory, but the cores
// have to wait for each other more often.
const piece_pairs = 8192
const pieces_at_once = 9

pub type Listing { rock: read Rock, walls: [Wall], sieve: Sieve, wording: Wording }

pub fn Listing.new(fractures: [Fracture], rock: Rock, walls: [Wall]) -> Listing {
  require fractures.size == rock.planes.size

  Listing { rock, walls, sieve: Sieve(rock), wording: Wording(fractures) }
}

// The pairs of one fracture with those from `start` up to `end`, against one wall.
data Span { wall: Size, first: Size, start: Size, end: Size }

data Piece { spans: List<Span> = [], rows: Rows = Rows(), found: Candidates = Candidates() }

fn Piece.fill(edit self, listing: Listing) {
  @rows.clear()
  for span in @spans {
    wall = listing.walls[span.wall]
    face = Face(wall.slope, wall.dip_direction)
    opening = Opening(listing.wording, wall, span.first)
    var start = span.start
    while start < span.end {
      start = @found.find(listing.sieve, listing.rock, face, span.first, start, span.end)
      @rows.add(listing.wording, listing.rock, opening, @found)
    }
  }
}

// The next pair to be listed.
type Cursor { wall: Size = 0, first: Size = 0, second: Size = 1 }

fn Cursor.next_spans(edit self, listing: Listing, pairs: Int) -> List<Span> {
  count = listing.rock.planes.size
  var spans = List<Span>(), left = pairs
  while left > 0 and @wall < listing.walls.size and count >= 2 {
    end = min(@second + left, count)
    spans.push(Span { wall: @wall, first: @first, start: @second, end })
    left -= end - @second
    self = if end < count {
      Cursor { ..self, second: end }
    } else if @first + 2 < count {
      Cursor { wall: @wall, first: @first + 1, second: @first + 2 }
    } else {
      Cursor { wall: @wall + 1 }
    }
  }

  spans
}

// Fills the next pieces, on all cores. Returns false if there was nothing left to list.
fn Cursor.fill(edit self, edit pieces: [Piece], listing: Listing, pairs_in_piece: Int) -> Bool {
  for edit piece in pieces { piece.spans = @next_spans(listing, pairs_in_piece) }
  pieces.parallel_each((_, edit piece) => piece.fill(listing))
  pieces.any(piece => not piece.spans.is_empty())
}

// Takes turns at filling pieces and passing them on. This suits a pipe, where `add` may wait.
pub fn Listing.stream<E>(self, add: fn([u8]) fails E, pairs_in_piece: Int = piece_pairs) {
  require pairs_in_piece > 0

  add(rows.header())
  var cursor = Cursor {}, pieces = List.filled(pieces_at_once, Piece {})
  while cursor.fill(edit pieces, self, pairs_in_piece) {
    for piece in pieces { add(piece.rows.text()) }
  }
}

// A Writer passes its bytes on once it has this many. The system takes them more quickly if they
// end exactly there, and so fill whole pages.
const write_size = 256 * 1024

fn add_aligned(edit out: file_changes.Writer, bytes: [u8]) {
  head = bytes.first_items(write_size - out.position() % write_size)
  out.add(head)
  for chunk in bytes[head.size..].chunks(write_size) { out.add(chunk) }
}

// Writes some pieces while the other cores fill the next, so that the disk is never idle.
pub fn Listing.write(self, edit out: file_changes.Writer) {
  out.add(rows.header())
  var cursor = Cursor {}, rounds = List.filled(2, List.filled(pieces_at_once, Piece {}))
  _ = rounds.pipeline(
    Int.max_value(),
    (_, edit pieces) => cursor.fill(edit pieces, self, piece_pairs),
    (_, edit pieces) => {
      for piece in pieces { add_aligned(edit out, piece.rows.text()) }
    },
  )
}
