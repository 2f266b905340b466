// What the geologist measures. All angles are in degrees.

// An angle from the horizontal.
pub type Inclination = F64 where 0.0 <= it <= 90.0, "must be from 0 to 90"

// A compass direction, clockwise from north.
pub type Azimuth = F64 where 0.0 <= it <= 360.0, "must be from 0 to 360"

pub type Slope = F64 where 0.0 < it <= 90.0, "must be above 0 and at most 90"

pub data Fracture { id: Text, dip: Inclination, dip_direction: Azimuth, friction: Inclination }

// `dip_direction` is the way that the wall faces, toward the pit.
pub data Wall { name: Text, slope: Slope, dip_direction: Azimuth }
