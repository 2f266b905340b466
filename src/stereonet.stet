// The lower-hemisphere, equal-area projection that geologists plot orientations on. The net is a
// circle of radius 1, with y north.
import vectors { Vec2, Vec3, vec3 }

pub fn project(downward: Vec3<F64>) -> Vec2<F64> {
  length = downward.length()
  downward.xy().scale(1.0 / (length * (length - downward.z)).sqrt())
}

// The unit vector that's drawn at a place. Just outside the rim, it points a little upward.
pub fn direction_at(place: Vec2<F64>) -> Vec3<F64> {
  square = place.dot(place)
  level = place.scale((2.0 - square).sqrt())
  vec3(level.x, level.y, square - 1.0)
}

pub fn point(trend: F64, plunge: F64) -> Vec2<F64> {
  (toward, down) = (trend.to_radians(), plunge.to_radians())
  project(vec3(down.cos() * toward.sin(), down.cos() * toward.cos(), -down.sin()))
}

// The lines that lie in a plane, from one end of its strike, clockwise, to the other.
pub fn great_circle(dip: F64, dip_direction: F64) -> List<Vec2<F64>> {
  (toward, down) = (dip_direction.to_radians(), dip.to_radians())
  strike = vec3(-toward.cos(), toward.sin(), 0.0)
  steepest = vec3(down.cos() * toward.sin(), down.cos() * toward.cos(), -down.sin())
  List.filled_by(61, i => {
    rake = F64(3 * i).to_radians()
    project(strike.scale(rake.cos()) + steepest.scale(rake.sin()))
  })
}
