// A CSV list of the wedges that could slide, so that the geologist can go and look at them.
import csv
import ./survey { Fracture, Wall }
import ./wedge { Face, Rock }

// The list may have millions of rows, so it goes to `add` a piece at a time.
pub fn write<E>(fractures: [Fracture], rock: Rock, walls: [Wall], add: fn([u8]) fails E) {
  require fractures.size == rock.planes.size

  var out = csv.Writer.for_people(',', line_ending: :lf)
  out.write_row(["wall", "first", "second", "trend", "plunge", "friction"])
  for wall in walls {
    face = Face(wall.slope, wall.dip_direction)
    for i, first in fractures {
      for j in i + 1..fractures.size {
        line = wedge.intersect(rock.planes[i], rock.planes[j])
        if line.judge(face, rock.cutoff) != :able { continue }

        out.write_cell(wall.name)
        out.write_cell(first.id)
        out.write_cell(fractures[j].id)
        out.write_cell(line.trend().to_fixed(2))
        out.write_cell(line.plunge().to_fixed(2))
        out.write_cell("{min(first.friction, fractures[j].friction)}")
        out.end_row()
      }

      add(out.take_text())
    }
  }
}
