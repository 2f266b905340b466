// Why judging the lines settles each fracture, with the margin and without.
part of alone

proof fn lines_decide(dips: Dips, slope: Slope, facing: Azimuth) {
  claim every i, fracture in dips.fractures {
    if Face.checked(slope, facing) returns face {
      dips.lines[i].slips_from(face) == could_slide(fracture, slope, facing)
        and if wedge.slips_alone(fracture, slope, facing) { could_slide(fracture, slope, facing) }
    }
  } by {
    wedge.lone_close_calls_are_cautious(fracture, slope, facing)
  }
}
