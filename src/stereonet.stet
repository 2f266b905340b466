// The lower-hemisphere, equal-area projection that geologists plot orientations on. The net is a
// circle of radius 1, with y north.
import math { pi }
import vectors { Vec2, Vec3, vec3 }

pub fn project(downward: Vec3<F64>) -> Vec2<F64> {
  length = downward.length()
  downward.xy().scale(1.0 / (length * (length - downward.z)).sqrt())
}

// The unit vector that's drawn at a place. Just outside the rim, it points a little upward.
pub fn direction_at(place: Vec2<F64>) -> Vec3<F64> {
  square = place.dot(place)
  level = place.scale((2.0 - square).sqrt())
  vec3(level.x, level.y, square - 1.0)
}

pub fn point(trend: F64, plunge: F64) -> Vec2<F64> {
  (toward, down) = (trend.to_radians(), plunge.to_radians())
  project(vec3(down.cos() * toward.sin(), down.cos() * toward.cos(), -down.sin()))
}

// The lines that lie in a plane, from one end of its strike, clockwise, to the other.
pub fn great_circle(dip: F64, dip_direction: F64) -> List<Vec2<F64>> {
  (toward, down) = (dip_direction.to_radians(), dip.to_radians())
  strike = vec3(-toward.cos(), toward.sin(), 0.0)
  steepest = vec3(down.cos() * toward.sin(), down.cos() * toward.cos(), -down.sin())
  List.filled_by(61, i => {
    rake = F64(3 * i).to_radians()
    project(strike.scale(rake.cos()) + steepest.scale(rake.sin()))
  })
}

// The outline of the lines that are within `radius` of one. That's a single closed curve, unless it
// crosses the rim, and then a second arc has the part that comes back in on the other side.
pub fn cone(trend: F64, plunge: F64, radius: F64) -> List<List<Vec2<F64>>> {
  (toward, down, spread) = (trend.to_radians(), plunge.to_radians(), radius.to_radians())
  axis = vec3(down.cos() * toward.sin(), down.cos() * toward.cos(), -down.sin())
  strike = vec3(-toward.cos(), toward.sin(), 0.0)
  (center, deepest, aside) =
    (axis.scale(spread.cos()), strike.cross(axis).scale(spread.sin()), strike.scale(spread.sin()))
  if radius <= plunge { return [arc(center, deepest, aside, pi)] }

  // The outline is level when it has turned this far from its deepest point.
  turn = ((spread - down).sin() * (spread + down).sin()).sqrt().atan2(center.z)
  [arc(center, deepest, aside, turn), arc(center.scale(-1.0), deepest, aside, pi - turn)]
}

// The part of a circle that's up to `turn` radians either side of `center + middle`.
fn arc(center: Vec3<F64>, middle: Vec3<F64>, aside: Vec3<F64>, turn: F64) -> List<Vec2<F64>> {
  List.filled_by(121, i => {
    angle = turn * F64(i - 60) / 60.0
    project(center + middle.scale(angle.cos()) + aside.scale(angle.sin()))
  })
}
