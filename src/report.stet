// The text that the command prints.
import printf
import unicode
import ./advice { Advice, Finding, Threshold }
import ./alone { Warning }
import ./breakdown { SetPairRow }
import ./plain { Tally }
import ./sets { Sets }
import ./survey { Wall }
import ./sweep { Interval, Step }
import ./wedge { ParallelAngle }

const bar_width = 30

fn pairs(count: Int) -> Text {
  if count == 1 { "1 pair" } else { "{count.with_commas()} pairs" }
}

fn by_set(sets: Sets, counts: [Size]) -> Text {
  parts = List.filled_by(counts.size, s => Text("{counts[s].with_commas()} in {sets.names[s]}"))
  "By set: {printf.replace_control_chars(parts.join(", "))}.\n"
}

fn friction_by_set(sets: Sets) -> Text {
  parts = sets.given.filter_map(set => set.friction.map(angle => Text("{angle}° in {set.name}")))
  if parts.is_empty() { return "" }
  "Friction by set: {printf.replace_control_chars(parts.join(", "))}.\n"
}

pub fn heading(fractures: Size, parallel_angle: ParallelAngle, sets: Sets?) -> Text {
  "{fractures.with_commas()} fractures make {pairs(plain.pair_count(fractures))}."
    + " Those under {parallel_angle}° apart are too nearly parallel to judge.\n"
    + if sets is some(known) { by_set(known, known.sizes()) + friction_by_set(known) } else { "" }
}

// A share of pairs that are a risk is rounded up, so that it never looks smaller than it is.
fn percent(part: Int, whole: Int, rounding: Round = :up) -> Text {
  require 0 <= part <= whole, whole > 0

  hundredths = part.mul_div(10_000, whole, rounding) else panic("a share is at most 100%")
  "{hundredths / 100}.{(hundredths % 100).zero_pad(2)}%"
}

pub fn wall_title(wall: Wall) -> Text {
  "{printf.replace_control_chars(wall.name)}: {wall.slope}° slope, facing {wall.dip_direction}°"
}

fn tally_table(tally: Tally) -> Text {
  total = tally.total()
  rows: List<List<Text>> = [
    ["  able to slide", tally.able.with_commas(), percent(tally.able, total)],
    ["  too nearly parallel", tally.parallel.with_commas(), percent(tally.parallel, total)],
    ["  unable to slide", tally.unable.with_commas(), percent(tally.unable, total, :down)],
  ]

  unicode.format_table(rows, [:left, :right, :right])
}

// The wall's own slope, and then each multiple of `interval` until flattening gains no more.
fn shown_steps(curve: [Step], interval: Interval) -> List<Step> {
  var shown = List<Step>()
  for i, step in reverse curve {
    if i == curve.size - 1 or step.slope.floor_mod(F64(interval)) == 0.0 {
      shown.push(step)
      if step.tally.able == curve[0].tally.able { break }
    }
  }

  shown
}

fn slope_table(curve: [Step], interval: Interval) -> Text {
  most = sweep.as_it_stands(curve).tally.able
  var rows: List<List<Text>> = [["  slope", "able to slide", "share"]]
  for step in shown_steps(curve, interval) {
    able = step.tally.able
    var row: List<Text> = ["{step.slope}°", able.with_commas(), percent(able, step.tally.total())]
    if able > 0 { row.push("█".repeat((able * bar_width).ceil_div(most))) }
    rows.push(row)
  }

  unicode.format_table(rows, [:right, :right, :right])
}

fn row_name(row: SetPairRow, sets: Sets) -> Text {
  printf.replace_control_chars("{sets.names[row.first]} + {sets.names[row.second]}")
}

fn set_table(rows: [SetPairRow], sets: Sets) -> Text {
  var cells: List<List<Text>> = [["  sets", "able", "parallel", "unable", "share of judged"]]
  for row in breakdown.ranked(rows) {
    tally = row.tally
    cells.push([
      "  {row_name(row, sets)}",
      tally.able.with_commas(),
      tally.parallel.with_commas(),
      tally.unable.with_commas(),
      if tally.judged() == 0 { "-" } else { percent(tally.able, tally.judged()) },
    ])
  }

  unicode.format_table(cells, [:left, :right, :right, :right, :right])
}

fn risk(tally: Tally, threshold: Threshold) -> Text {
  (count, whole) = (threshold.at_risk(tally), threshold.considered(tally))
  if whole == 0 { return "no pair can be judged" }
  if threshold.ignores_parallel {
    "{pairs(count)} able to slide ({percent(count, whole)} of those judged)"
  } else {
    "{pairs(count)} able to slide or too nearly parallel ({percent(count, whole)})"
  }
}

pub fn conclusion(given: Advice, threshold: Threshold) -> Text {
  limit = if threshold.limit is :pairs(most) { pairs(most) } else { "{threshold.limit}" }
  match given {
    :keep(_) => "Meets the threshold of {limit} as it stands."
    :flatten(step) => "Over the threshold of {limit}. Suggested slope: {step.slope}°."
    :out_of_reach(_) | :unjudged(_) =>
      "Over the threshold of {limit}, and no flatter slope meets it."
  }
}

// The row that would be first at this step, unless it has no pair that's able to slide.
fn highest_share(step: Step, sets: Sets) -> Text {
  rows = breakdown.ranked(step.rows)
  if rows.first() is some(row) and row.tally.able > 0 {
    (able, judged) = (row.tally.able, row.tally.judged())
    share = "{able.with_commas()} of {judged.with_commas()} judged ({percent(able, judged)})"
    return "  Highest share at {step.slope}°: {row_name(row, sets)}, {share}.\n"
  }

  ""
}

fn advice_section(given: Advice, threshold: Threshold, sets: Sets?) -> Text {
  evidence = match given {
    :keep(step) | :flatten(step) =>
      "Checked pair by pair at {step.slope}°: {risk(step.tally, threshold)}."
    :out_of_reach(step) => "Even at {step.slope}°: {risk(step.tally, threshold)}."
    :unjudged(step) => "Without the sets' friction, no pair can be judged at {step.slope}°."
  }

  var section = "\n  {conclusion(given, threshold)}\n  {evidence}\n"
  if sets is some(known) and threshold.limit is :percent(_) {
    section.add(highest_share(given.step(), known))
  }

  if given is :out_of_reach(step) and threshold.at_risk(step.tally) > step.tally.able {
    section.add("  No slope clears a pair that's too nearly parallel. See --ignore-parallel.\n")
  }

  section
}

pub fn wall_section(finding: Finding, interval: Interval, sets: Sets?) -> Text {
  standing = sweep.as_it_stands(finding.curve)
  counts = tally_table(standing.tally)
  var section = "\n{wall_title(finding.wall)}\n{counts}\n{slope_table(finding.curve, interval)}"
  if sets is some(known) { section.add("\n{set_table(standing.rows, known)}") }
  if finding.advice is some((given, threshold)) {
    section.add(advice_section(given, threshold, sets))
  }

  section
}

// What the report and the plot both say. `surveyed` is the number of fractures in the file.
pub fn warning_lines(warning: Warning, surveyed: Size) -> List<Text> {
  standing = warning.as_it_stands
  share = "{standing.fractures.with_commas()} of {surveyed.with_commas()} fractures"
  var lines: List<Text> = ["Warning: {share} could slide alone at {standing.slope}°."]
  if warning.at_suggestion is some(count) {
    lines.push("At the suggested {count.slope}°, {count.fractures.with_commas()} could.")
  }

  lines.push(match warning.safe_slope {
    some(slope) => "None could at {slope}°."
    none => "No flatter slope stops them all."
  })

  lines
}

// This ends a wall's section.
pub fn warning_section(warning: Warning, surveyed: Size, sets: Sets?) -> Text {
  var lines = warning_lines(warning, surveyed).map(line => Text("  {line}\n"))
  if sets is some(known) { lines.insert(1, "  {by_set(known, warning.by_set)}") }
  "\n{lines.join("")}"
}

expect percent(1, 10_000_000) == "0.01%"
expect percent(9_999_999, 10_000_000, :down) == "99.99%"
expect percent(0, 3) == "0.00%"
