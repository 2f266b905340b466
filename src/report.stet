// The text that the command prints.
import printf
import unicode
import ./plain { Tally }
import ./survey { Wall }
import ./wedge { ParallelAngle }

pub fn heading(fractures: Size, parallel_angle: ParallelAngle) -> Text {
  pairs = plain.pair_count(fractures)
  noun = if pairs == 1 { "pair" } else { "pairs" }
  "{fractures.with_commas()} fractures make {pairs.with_commas()} {noun}."
    + " Those under {parallel_angle}° apart are too nearly parallel to judge.\n"
}

// A share of pairs that are a risk is rounded up, so that it never looks smaller than it is.
pub fn percent(part: Int, whole: Int, rounding: Round = :up) -> Text {
  require 0 <= part <= whole, whole > 0

  hundredths = part.mul_div(10_000, whole, rounding) else panic("a share is at most 100%")
  "{hundredths / 100}.{(hundredths % 100).zero_pad(2)}%"
}

pub fn wall_title(wall: Wall) -> Text {
  "{printf.replace_control_chars(wall.name)}: {wall.slope}° slope, facing {wall.dip_direction}°"
}

fn tally_table(tally: Tally) -> Text {
  total = tally.total()
  rows: List<List<Text>> = [
    ["  able to slide", tally.able.with_commas(), percent(tally.able, total)],
    ["  too nearly parallel", tally.parallel.with_commas(), percent(tally.parallel, total)],
    ["  unable to slide", tally.unable.with_commas(), percent(tally.unable, total, :down)],
  ]

  unicode.format_table(rows, [:left, :right, :right])
}

pub fn wall_section(wall: Wall, tally: Tally) -> Text {
  "\n{wall_title(wall)}\n{tally_table(tally)}"
}

expect percent(1, 10_000_000) == "0.01%"
expect percent(9_999_999, 10_000_000, :down) == "99.99%"
expect percent(0, 3) == "0.00%"
