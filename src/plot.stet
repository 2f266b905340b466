// Draws the survey as one SVG sheet. The top row has the fractures and their lines of intersection,
// and then each wall has a row, with its stereonet and its count at each slope. A wall's notices go
// above those, and make its row taller.
import markup
import parallel
import printf
import vectors { Vec2, vec2 }
import ./advice { Finding }
import ./alone { Warning }
import ./density { Density, grid }
import ./report
import ./rock_mass { RockMass }
import ./sets { Sets }
import ./stereonet
import ./survey { Fracture, Wall }
import ./sweep { Step }
import ./wedge { Face }

const sheet_width = 1040
const row_height = 540
const radius = 192.0
const chart_width = 400.0
const chart_height = 350.0

const ink = "#22272e"
const faint = "#c9ced6"
const red = "#c62f22"
const green = "#0b7f5b"
const ochre = "#a8740a"
const purple = "#8a2bb8"
const blues = ["#e6ecf4", "#cdd9e9", "#adc0da", "#87a3c8", "#6083b3", "#3c629a"]
const reds = ["#f9b9a4", "#f5967b", "#ec7054", "#db4934", "#b92a1f", "#8a1410"]

fn pixels(length: F64) -> Text { length.to_fixed(1) }

fn moved_start(x: Int, y: Int) -> Html { "<g transform='translate({x} {y})'>\n" }

fn moved(x: Int, y: Int, parts: List<Html>) -> Html { "{moved_start(x, y)}{parts}</g>\n" }

fn label(
  at: Vec2<F64>,
  words: Str,
  anchor: Str = "middle",
  color: Str = ink,
  size: Int = 13,
) -> Html {
  (x, y) = (pixels(at.x), pixels(at.y))
  "<text x='{x}' y='{y}' text-anchor='{anchor}' fill='{color}' font-size='{size}'>{words}</text>\n"
}

fn path_through(points: [Vec2<F64>]) -> Text {
  "M" + points.map(point => "{pixels(point.x)} {pixels(point.y)}").join("L")
}

fn line(points: [Vec2<F64>], color: Str, width: F64 = 1.0) -> Html {
  "<path d='{path_through(points)}' fill='none' stroke='{color}' stroke-width='{pixels(width)}'/>\n"
}

fn dot(at: Vec2<F64>, size: F64, color: Str) -> Html {
  "<circle cx='{pixels(at.x)}' cy='{pixels(at.y)}' r='{pixels(size)}' fill='{color}'/>\n"
}

// Nets are drawn around the origin.
fn on_net(point: Vec2<F64>) -> Vec2<F64> { vec2(point.x * radius, -point.y * radius) }

fn small_circle(plunge: F64) -> List<Vec2<F64>> {
  List.filled_by(121, i => on_net(stereonet.point(F64(3 * i), plunge)))
}

fn net_frame() -> Html {
  var parts: List<Html> = [line(small_circle(0.0), ink), dot(vec2(0.0, 0.0), 1.5, ink)]
  for trend in 0..360 by 10 {
    rim = on_net(stereonet.point(F64(trend), 0.0))
    parts.push(line([rim, rim.scale(1.025)], ink))
    if trend % 90 == 0 {
      parts.push(label(rim.scale(1.075) + vec2(0.0, 5.0), ["N", "E", "S", "W"][trend / 90]))
    }
  }

  Html.join(parts)
}

// Each shade stands for twice as many lines as the one before. The lightest takes all the rest, so
// that even a single line shows.
fn shade_of(count: Int, most: Int) -> Int? {
  if count == 0 { return none }
  max(blues.size - u64(most / count).bit_width(), 0)
}

fn shaded_cells(counts: [Int], most: Int, palette: [Str]) -> Html {
  side = 2.0 * radius / F64(grid)
  var outlines = List.filled(palette.size, Text(""))
  for row in 0..grid {
    var column = 0
    for run in counts[row * grid..(row + 1) * grid].chunks_by(count => shade_of(count, most)) {
      if shade_of(run[0], most) is some(shade) {
        (x, y) = (F64(column) * side - radius, F64(row) * side - radius)
        width = F64(run.size) * side
        outlines[shade].add("M{x} {y}h{width}v{side}h-{width}z")
      }

      column += run.size
    }
  }

  var parts = List<Html>()
  for shade, outline in outlines {
    parts.push("<path d='{outline}' fill='{palette[shade]}' shape-rendering='crispEdges'/>\n")
  }

  Html.join(parts)
}

fn title(words: Str, x: F64 = 30.0) -> Html { label(vec2(x, 32.0), words, "start", size: 18) }

fn caption(words: Str) -> Html { label(vec2(0.0, radius + 44.0), words) }

// Makes a few of a long run of pieces at a time, on all cores, so that they're never all in memory.
fn add_pieces<E>(count: Size, add: fn([u8]) fails E, make: pure fn(Int) -> Text) {
  for start in 0..count by 4 {
    for piece in parallel.filled_by(min(4, count - start), i => make(start + i)) { add(piece) }
  }
}

const poles_in_piece = 512

fn poles(fractures: [Fracture]) -> Text {
  var dots: Html = ""
  for f in fractures {
    dots.add(dot(on_net(stereonet.point(f.dip_direction + 180.0, 90.0 - f.dip)), 2.0, ink))
  }

  dots.into_text()
}

// A name goes above or below its outline, whichever is further from the top and bottom of the net.
fn cone_name(name: Str, outline: [Vec2<F64>]) -> Html {
  top = outline.min_by(point => point.y) else panic("an outline has points")
  bottom = outline.max_by(point => point.y) else panic("an outline has points")
  at = if top.y.abs() <= bottom.y.abs() { top + vec2(0.0, -5.0) } else { bottom + vec2(0.0, 15.0) }

  // A white edge keeps it legible over the poles.
  words = label(at, printf.replace_control_chars(name), color: purple)
  "<g font-weight='bold' stroke='#ffffff' stroke-width='3' paint-order='stroke'>{words}</g>\n"
}

fn cones(sets: Sets?) -> Html {
  known = sets else return ""
  var outlines = List<Html>(), names = List<Html>()
  for set in known.given {
    for arc in stereonet.cone(set.dip_direction + 180.0, 90.0 - set.dip, set.radius) {
      outline = arc.map(on_net)
      outlines.push(line(outline, purple, 1.5))
      names.push(cone_name(set.name, outline))
    }
  }

  Html.join(outlines + names)
}

fn write_survey_row<E>(fractures: [Fracture], sets: Sets?, lines: Html, add: fn([u8]) fails E) {
  // A crowd of poles is drawn more lightly, so that its sets still stand out.
  opacity = (15.0 / F64(fractures.size).sqrt()).clamp(0.1, 1.0)
  heading = title("Poles of {fractures.size.with_commas()} fractures")
  before: Html =
    "{moved_start(0, 0)}{heading}{moved_start(260, 275)}<g fill-opacity='{opacity.to_fixed(2)}'>\n"
  add(before.xml())
  add_pieces(
    fractures.size.ceil_div(poles_in_piece),
    add,
    i => poles(fractures.chunk_up_to(i, poles_in_piece)),
  )

  after: List<Html> = [
    "</g>\n{net_frame()}{cones(sets)}{caption("Lower hemisphere, equal area")}</g>\n",
    title("Their lines of intersection", 550.0),
    moved(780, 275, [lines, net_frame(), caption("Each darker shade has twice as many lines")]),
    "</g>\n",
  ]

  add(Html.join(after).xml())
}

// What's the same on every wall's net.
data Layers { counts: Density, most: Int, lines: Html, lowest_friction: F64 }

fn key(place: Int, color: Str, words: Str) -> Html {
  at = vec2(F64(place % 2) * 200.0 - 170.0, radius + 38.0 + F64(place / 2) * 18.0)
  Html.join([dot(at + vec2(0.0, -4.5), 5.0, color), label(at + vec2(12.0, 0.0), words, "start")])
}

fn wall_net(wall: Wall, suggested: Step?, layers: Layers) -> List<Html> {
  sliding = layers.counts.sliding_from(Face(wall.slope, wall.dip_direction))
  var parts: List<Html> = [
    layers.lines,
    shaded_cells(sliding, layers.most, reds),
    line(small_circle(layers.lowest_friction), ochre, 1.5),
    line(stereonet.great_circle(wall.slope, wall.dip_direction).map(on_net), ink, 2.0),
    net_frame(),
    key(0, red, "lines able to slide"),
    key(1, ochre, "lowest friction, {layers.lowest_friction}°"),
    key(2, ink, "wall, {wall.slope}°"),
  ]

  if suggested is some(step) {
    parts.push(line(stereonet.great_circle(step.slope, wall.dip_direction).map(on_net), green, 2.0))
    parts.push(key(3, green, "suggested slope, {step.slope}°"))
  }

  parts
}

// The least of 1, 2, 5, 10, 20 and so on that reaches `most` in five ticks.
fn tick_size(most: Int) -> Int {
  var power = 1
  loop {
    for digit in [1, 2, 5] {
      if 5 * digit * power >= most { return digit * power }
    }

    power *= 10
  }
}

// The chart's origin is at its bottom left.
fn on_chart(slope: F64, count: Int, top: Int) -> Vec2<F64> {
  vec2(slope / 90.0 * chart_width, -F64(count) / F64(top) * chart_height)
}

fn slope_chart(curve: [Step], suggested: Step?) -> List<Html> {
  standing = sweep.as_it_stands(curve)
  tick = tick_size(standing.tally.able)
  top = max(standing.tally.able.round_up(tick), tick)
  var parts: List<Html> = [
    label(vec2(0.0, -chart_height - 16.0), "Pairs able to slide", "start"),
    label(vec2(chart_width / 2.0, 42.0), "Slope of the wall"),
  ]

  for count in 0..=top by tick {
    left = on_chart(0.0, count, top)
    parts.push(line([left, on_chart(90.0, count, top)], faint))
    parts.push(label(left + vec2(-8.0, 4.0), count.with_commas(), "end"))
  }

  for slope in 0..=90 by 10 {
    parts.push(label(on_chart(F64(slope), 0, top) + vec2(0.0, 20.0), "{slope}°"))
  }

  parts.push(line(curve.map(step => on_chart(step.slope, step.tally.able, top)), red, 2.5))
  parts.push(marker(standing, top, ink))
  if suggested is some(step) { parts.push(marker(step, top, green)) }
  parts
}

fn marker(step: Step, top: Int, color: Str) -> Html {
  at = on_chart(step.slope, step.tally.able, top)
  Html.join([line([vec2(at.x, 0.0), at], color), dot(at, 5.0, color)])
}

// Something that the reader mustn't miss. It's drawn in bold, in a box across the sheet.
data Notice { lines: List<Text>, color: Str }

const notice_line_height = 20
const notice_padding = 6
const notice_gap = 6

fn Notice.height(self) -> Int { @lines.size * notice_line_height + 2 * notice_padding }

fn Notice.draw(self) -> List<Html> {
  box: Html = """
    <rect x="30" y="0" width="{sheet_width - 60}" height="{@height()}"
      fill="{@color}" fill-opacity="0.08" stroke="{@color}" stroke-width="2"/>

    """

  words = List.filled_by(@lines.size, i => {
    baseline = notice_padding + (i + 1) * notice_line_height - 5
    label(vec2(42.0, F64(baseline)), @lines[i], "start", @color, 15)
  })

  [box, "<g font-weight='bold'>\n{words}</g>\n"]
}

fn notices_for(finding: Finding, warning: Warning?, surveyed: Size) -> List<Notice> {
  var notices = List<Notice>()
  if finding.advice is some((_, threshold)) and threshold.ignores_parallel {
    words = "Pairs too nearly parallel to judge weren't held against the threshold."
    notices.push(Notice { lines: [words], color: ink })
  }

  if warning is some(given) {
    notices.push(Notice { lines: report.warning_lines(given, surveyed), color: red })
  }

  notices
}

fn room_for(notices: [Notice]) -> Int { notices.sum(notice => notice.height() + notice_gap) }

fn wall_row(finding: Finding, notices: [Notice], layers: Layers) -> List<Html> {
  suggested: Step? = if finding.advice is some((:flatten(step), _)) { step } else { none }
  var parts: List<Html> = [
    line([vec2(30.0, 0.0), vec2(F64(sheet_width) - 30.0, 0.0)], faint),
    title(report.wall_title(finding.wall)),
    moved(260, 275 + room_for(notices), wall_net(finding.wall, suggested, layers)),
    moved(600, 460 + room_for(notices), slope_chart(finding.curve, suggested)),
  ]

  if finding.advice is some((given, threshold)) {
    parts.push(label(vec2(30.0, 52.0), report.conclusion(given, threshold), "start"))
  }

  for i, notice in notices {
    parts.push(moved(0, 62 + room_for(notices[..i]), notice.draw()))
  }

  parts
}

pub fn write_sheet<E>(
  mass: RockMass,
  findings: [Finding],
  warnings: [Warning?],
  add: fn([u8]) fails E,
) {
  require warnings.size == findings.size

  fractures = mass.fractures()
  counts = Density(mass.groups)
  most = counts.all.max() else panic("the grid has cells")
  weakest = fractures.min_by(fracture => fracture.friction) else panic("a survey has fractures")
  layers = Layers {
    lines: shaded_cells(counts.all, most, blues),
    counts,
    most,
    lowest_friction: weakest.friction,
  }

  notices =
    List.filled_by(findings.size, w => notices_for(findings[w], warnings[w], fractures.size))
  var row_tops = List<Int>(), bottom = row_height
  for shown in notices {
    row_tops.push(bottom)
    bottom += row_height + room_for(shown)
  }

  height = bottom + 10
  top: Html = """
    <svg xmlns="http://www.w3.org/2000/svg" width="{sheet_width}" height="{height}"
      viewBox="0 0 {sheet_width} {height}" font-family="sans-serif">
    <rect width="{sheet_width}" height="{height}" fill="#ffffff"/>

    """

  add(top.xml())
  write_survey_row(fractures, mass.sets, layers.lines, add)
  add_pieces(
    findings.size,
    add,
    i => moved(0, row_tops[i], wall_row(findings[i], notices[i], layers)).xml(),
  )
  add("</svg>\n")
}
