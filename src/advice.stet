// Holds a wall against the user's threshold, and suggests a slope that meets it.
import ./breakdown { SetPairRow }
import ./groups { Groups }
import ./plain { Tally }
import ./rock_mass { RockMass }
import ./survey { Slope, Wall }
import ./sweep { Curve, Step }
import ./wedge { Face }

type FourPlaces = Decimal(4)
pub type Percent = FourPlaces where 0 <= it <= 100

pub type Limit = pairs(Size) | percent(Percent)

pub Limit is Shown {
  fn text(self) -> Text {
    match self {
      :pairs(most) => "{most}"
      :percent(most) => "{most.text().without_trailing_zeros()}%"
    }
  }
}

pub Limit is FromText {
  misfit = "must be a number of pairs, such as 100, or a share of them, such as 2.5%"

  fn read(text: Str) -> Limit? {
    if text.strip_suffix("%") is some(number) {
      return :percent(try Percent.of(try FourPlaces.read(number)))
    }

    :pairs(try Size.of(try text.to_int()))
  }
}

pub data Threshold { limit: Limit, ignores_parallel: Bool = false }

// The pairs that count against the threshold.
pub fn Threshold.at_risk(self, tally: Tally) -> Int {
  if @ignores_parallel { tally.able } else { tally.able + tally.parallel }
}

// What a share is a share of. Pairs that are ignored mustn't pad it, as if they were safe.
pub fn Threshold.considered(self, tally: Tally) -> Int { @at_risk(tally) + tally.unable }

pub spec fn Threshold.allows(self, tally: Tally) -> Bool {
  risky = tally.able + if @ignores_parallel { 0 } else { tally.parallel }
  whole = risky + tally.unable
  match @limit {
    :pairs(most) => whole > 0 and risky <= most
    :percent(most) => whole > 0 and risky * 100 * 10_000 <= most.units * whole
  }
}

fn is_within(part: Int, whole: Int, most: Percent) -> Bool {
  i128(part) * 1_000_000 <= i128(most.units) * i128(whole)
}

pub fn Threshold.is_met(self, tally: Tally) -> Bool {
  claim result == @allows(tally)

  // A wall doesn't pass just because none of its pairs could be judged.
  if @considered(tally) <= 0 { return false }
  match @limit {
    :pairs(most) => @at_risk(tally) <= most
    :percent(most) => is_within(@at_risk(tally), @considered(tally), most)
  }
}

// Only a share holds for a row, and only for the row's judged pairs.
spec fn Threshold.allows_row(self, tally: Tally) -> Bool {
  judged = tally.able + tally.unable
  match @limit {
    :pairs(_) => true
    :percent(most) => judged == 0 or tally.able * 100 * 10_000 <= most.units * judged
  }
}

pub spec fn Threshold.allows_step(self, step: Step) -> Bool {
  @allows(step.tally) and every row in step.rows { @allows_row(row.tally) }
}

fn Threshold.is_met_by_row(self, tally: Tally) -> Bool {
  claim result == @allows_row(tally)

  :percent(most) = @limit else return true
  tally.judged() == 0 or is_within(tally.able, tally.judged(), most)
}

fn Threshold.is_met_at(self, step: Step) -> Bool {
  claim result == @allows_step(step)

  @is_met(step.tally) and step.rows.all(row => @is_met_by_row(row.tally))
}

// Each case holds the step that it's about.
pub type Advice =
  | keep(Step)  // The wall meets the threshold as it stands.
  | flatten(Step)  // It would at this step.
  | out_of_reach(Step)  // It wouldn't even at this step, which is the flattest.
  | unjudged(Step)  // It's over, since only a set's friction lets any pair be judged at this step.

pub fn Advice.step(self) -> Step {
  match self {
    :keep(step) | :flatten(step) | :out_of_reach(step) | :unjudged(step) => step
  }
}

// The step that a wall is said to meet the threshold at.
fn Advice.approved(self) -> Step? {
  if self is :keep(step) | :flatten(step) { step } else { none }
}

spec fn Advice.is_labeled_for(self, wall: Wall) -> Bool {
  @approved() is none or (self is :keep(_)) == (@approved()?.slope == wall.slope)
}

// It's out of reach only if no step's counts will do, and otherwise is about the last that will.
spec fn is_best(given: Advice, curve: [Step], threshold: Threshold) -> Bool {
  if given is :out_of_reach(_) {
    return every each in curve { not threshold.allows_step(each) }
  }

  step = given.step()
  threshold.allows_step(step) and any i in 0..curve.size {
    identical(curve[i], step)
      and every j in i + 1..curve.size { not threshold.allows_step(curve[j]) }
  }
}

fn propose(wall: Wall, curve: [Step], threshold: Threshold) -> Advice {
  require curve.size > 0
  claim is_best(result, curve, threshold) and result.is_labeled_for(wall)
  claim result is not :unjudged(_)

  steepest =
    curve.find_last_where(step => threshold.is_met_at(step)) else return :out_of_reach(curve[0])
  step = curve[steepest]
  if step.slope == wall.slope { :keep(step) } else { :flatten(step) }
}

// Given the same counts for the whole wall, rows can only make the advice stricter: a slope that's
// approved with them is never steeper than the one that's approved without.
pub proof fn rows_never_steepen(wall: Wall, bare: [Step], curve: [Step], threshold: Threshold) {
  require sweep.are_slopes_of(bare.map(step => step.slope), wall, 1), curve.size == bare.size
  require every i, step in bare {
    step.rows.is_empty() and step.slope == curve[i].slope and step.tally == curve[i].tally
  }

  spec (before, after) = (propose(wall, bare, threshold), propose(wall, curve, threshold))
  claim if after.approved() is some(step) {
    before.approved() is some(other) and step.slope <= other.slope
  }

  claim if after is :keep(_) { before is :keep(_) }
}

// Whether a step's tally and rows are the ones that judging every pair plainly gives.
pub spec fn is_plain(step: Step, wall: Wall, mass: RockMass) -> Bool {
  face = Face(step.slope, wall.dip_direction)
  step.tally.is_right(mass.groups.rock, face)
    and breakdown.are_right(step.rows, mass.set_groups, face)
}

// Counts each wall again at its step, if it has one, and stops the program if a tally was wrong.
fn confirm(mass: RockMass, walls: [Wall], steps: [Step?]) {
  require steps.size == walls.size
  claim every w, wall in walls {
    if steps[w] is some(step) { is_plain(step, wall, mass) }
  }

  var faces = List<Face>(), tallies = List<(Tally, List<SetPairRow>)>()
  spec var places = List<Int>()
  for w, wall in walls {
    invariant faces.size == tallies.size and places.size == w
    invariant every v in 0..w {
      if steps[v] is some(step) {
        0 <= places[v] < faces.size
          and identical(faces[places[v]], Face(step.slope, walls[v].dip_direction))
          and tallies[places[v]] == (step.tally, step.rows)
      }
    }

    spec places = places + [faces.size]
    step = steps[w] else continue
    faces.push(Face(step.slope, wall.dip_direction))
    tallies.push((step.tally, step.rows))
  }

  if breakdown.recounts(mass, faces) != tallies {
    panic("the fast count differs from the plain one")
  }
}

// Giving sets must never clear a wall, and a lower friction can help one in just one way. If
// parallel pairs are ignored, a wall that has no others meets no threshold, but a borderline pair
// is judged once it's able to slide. This says whether that could be why a step meets it.
fn may_pass_by_friction(step: Step, mass: RockMass, threshold: Threshold) -> Bool {
  mass.has_set_friction() and threshold.ignores_parallel and step.tally.unable == 0
}

// Whether a tally is of the same pairs as another, and calls none of them safer.
spec fn is_no_safer(tally: Tally, other: Tally) -> Bool {
  tally.able + tally.parallel + tally.unable == other.able + other.parallel + other.unable
    and 0 <= other.able <= tally.able
    and 0 <= tally.unable <= other.unable
    and 0 <= tally.parallel <= other.parallel
}

// So lower frictions help no wall in any other way.
pub proof fn less_friction_never_helps(weakened: Tally, bare: Tally, threshold: Threshold) {
  require is_no_safer(weakened, bare)
  claim if threshold.allows(weakened) and not threshold.allows(bare) {
    threshold.ignores_parallel and weakened.unable == 0 and bare.able + bare.unable == 0
  }
}

// Whether each wall meets the threshold at some slope, when it's counted with no sets.
fn pass_without_sets(mass: RockMass, walls: [Wall], threshold: Threshold) -> List<Bool> {
  curves = sweep.curves(mass.without_sets().groups, walls)
  curves.map(curve => curve.any(step => threshold.is_met_at(step)))
}

// Each wall's final advice. The curves only propose slopes, which have to be confirmed before
// they're given out, and mustn't clear a wall that no slope would clear without sets.
pub fn advise(
  mass: RockMass,
  walls: [Wall],
  curves: [Curve],
  threshold: Threshold,
) -> List<Advice> {
  require curves.size == walls.size, curves.all(curve => curve.size > 0)
  claim result.size == walls.size
  claim every w in 0..walls.size {
    is_best(result[w], curves[w], threshold) and result[w].is_labeled_for(walls[w])
  }

  // A wall is kept over at a step whose counts would do only if a set's friction could be the
  // cause.
  claim every w, wall in walls {
    if result[w] is :unjudged(step) {
      is_plain(step, wall, mass)
        and mass.has_set_friction()
        and threshold.ignores_parallel
        and step.tally.unable == 0
    }
  }

  // Whatever the curves say, a slope that's approved meets the threshold by the plain count.
  claim every w, wall in walls {
    if result[w] is :keep(step) | :flatten(step) {
      is_plain(step, wall, mass) and threshold.allows_step(step)
    }
  }

  claim every w, wall in walls {
    if result[w] is :keep(step) | :flatten(step)
        and plain.count(mass.groups.rock, Face(step.slope, wall.dip_direction)) returns counted {
      threshold.allows(counted)
    }
  }

  proposed = List.filled_by(walls.size, w => propose(walls[w], curves[w], threshold))
  approved = proposed.map(given => given.approved())
  confirm(mass, walls, approved)

  // Counting without sets takes a second sweep, so it's only done if it could matter.
  in_doubt =
    approved.map(found => found is some(step) and may_pass_by_friction(step, mass, threshold))
  if not in_doubt.has(true) { return proposed }

  passes = pass_without_sets(mass, walls, threshold)
  List.filled_by(walls.size, w => {
    if in_doubt[w] and not passes[w] { :unjudged(proposed[w].step()) } else { proposed[w] }
  })
}

// What was found for one wall. It has advice if the user gave a threshold.
pub data Finding { wall: Wall, curve: Curve, advice: (Advice, Threshold)? }

pub fn Finding.is_over_threshold(self) -> Bool {
  @advice is some((given, _)) and given is not :keep(_)
}

pub fn Finding.suggestion(self) -> Slope? {
  if @advice is some((:flatten(step), _)) { step.slope } else { none }
}

// Whether a finding is about this wall and threshold, and its advice can be relied on.
pub spec fn Finding.is_sound(self, wall: Wall, mass: RockMass, threshold: Threshold?) -> Bool {
  if not identical(@wall, wall) { return false }
  (given, held_to) = @advice else return threshold is none
  threshold is some(wanted) and identical(held_to, wanted) and match given {
    :keep(step) =>
      step.slope == wall.slope and is_plain(step, wall, mass) and wanted.allows_step(step)
    :flatten(step) =>
      step.slope < wall.slope and is_plain(step, wall, mass) and wanted.allows_step(step)
    :out_of_reach(_) => true  // It approves no slope.
    // These are the only grounds for keeping a wall over at a step whose counts would do.
    :unjudged(step) => is_plain(step, wall, mass)
      and mass.has_set_friction()
      and wanted.ignores_parallel
      and step.tally.unable == 0
  }
}

pub spec fn all_meet(walls: [Wall], mass: RockMass, threshold: Threshold) -> Bool {
  every wall in walls {
    any step: Step {
      step.slope == wall.slope and is_plain(step, wall, mass) and threshold.allows_step(step)
    }
  }
}

// Recounting takes longer than all the rest, so only a survey that it won't hold up gets it
// unasked.
const most_orientations = 4000
const most_walls = 12

pub fn is_quick_to_recount(groups: Groups, walls: [Wall]) -> Bool {
  orientations = groups.list.size
  orientations <= most_orientations
    and orientations * orientations * walls.size
      <= most_orientations * most_orientations * most_walls
}

// A threshold needs a step at every whole degree, whatever `interval` is.
pub fn examine(
  mass: RockMass,
  walls: [Wall],
  threshold: Threshold?,
  interval: sweep.Interval = 1,
) -> List<Finding> {
  claim result.size == walls.size
  claim every w, wall in walls { result[w].is_sound(wall, mass, threshold) }
  claim if threshold is some(wanted) and not result.any(finding => finding.is_over_threshold()) {
    all_meet(walls, mass, wanted)
  }

  // In a survey of ordinary size, each wall's count as it stands is the plain one.
  claim if is_quick_to_recount(mass.groups, walls) {
    every w, wall in walls {
      result[w].curve.last() is some(step)
        and step.slope == wall.slope
        and is_plain(step, wall, mass)
    }
  }

  // With sets, every step has a row for each two, and its rows add up to its counts.
  claim if mass.sets is not none {
    every finding in result {
      every step in finding.curve {
        breakdown.are_complete(step.rows, mass.set_groups)
          and breakdown.is_total(step.tally, step.rows)
      }
    }
  }

  // The advice is the best of the curve that's shown, which then has every whole degree.
  claim every w, wall in walls {
    if result[w].advice is some((given, wanted)) {
      sweep.are_slopes_of(result[w].curve.map(step => step.slope), wall, 1)
        and is_best(given, result[w].curve, wanted)
    }
  }

  curves = breakdown.curves(mass, walls, if threshold is none { interval } else { 1 })
  if is_quick_to_recount(mass.groups, walls) {
    confirm(mass, walls, curves.map(curve => curve.last()))
  }

  given =
    threshold.map(wanted => advise(mass, walls, curves, wanted).map(advice => (advice, wanted)))
  List.filled_by(walls.size, w => Finding {
    wall: walls[w],
    curve: curves[w],
    advice: given.map(all => all[w]),
  })
}
