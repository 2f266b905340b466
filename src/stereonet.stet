// The lower-hemisphere, equal-area projection that geologists plot orientations on. The net is a
// circle of radius 1, with y north.
import vectors { Vec2, Vec3, vec3 }

pub fn project(downward: Vec3<F64>) -> Vec2<F64> {
  length = downward.length()
  downward.xy().scale(1.0 / (length * (length - downward.z)).sqrt())
}

pub fn point(trend: F64, plunge: F64) -> Vec2<F64> {
  (toward, down) = (trend.to_radians(), plunge.to_radians())
  project(vec3(down.cos() * toward.sin(), down.cos() * toward.cos(), -down.sin()))
}

// The lines that lie in a plane, from one end of its strike, clockwise, to the other.
pub fn great_circle(dip: F64, dip_direction: F64) -> List<Vec2<F64>> {
  (toward, down) = (dip_direction.to_radians(), dip.to_radians())
  strike = vec3(-toward.cos(), toward.sin(), 0.0)
  steepest = vec3(down.cos() * toward.sin(), down.cos() * toward.cos(), -down.sin())
  List.filled_by(61, i => {
    rake = F64(3 * i).to_radians()
    project(strike.scale(rake.cos()) + steepest.scale(rake.sin()))
  })
}

// The outline of the lines that come out of a wall: those between its great circle and the rim.
pub fn daylight_zone(slope: F64, dip_direction: F64) -> List<Vec2<F64>> {
  rim = List.filled_by(61, i => point(dip_direction + 90.0 - F64(3 * i), 0.0))
  great_circle(slope, dip_direction) + rim
}
