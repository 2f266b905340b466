// What the geologist measures. All angles are in degrees.
import csv

// An angle from the horizontal.
pub type Inclination = F64 where 0.0 <= it <= 90.0, "must be from 0 to 90"

// A compass direction, clockwise from north.
pub type Azimuth = F64 where 0.0 <= it <= 360.0, "must be from 0 to 360"

pub type Slope = F64 where 0.0 < it <= 90.0, "must be above 0 and at most 90"

pub data Fracture { id: Text = "", dip: Inclination, dip_direction: Azimuth, friction: Inclination }

// `dip_direction` is the way that the wall faces, toward the pit.
pub data Wall { name: Text, slope: Slope, dip_direction: Azimuth }

pub type Radius = F64 where 0.0 < it <= 90.0, "must be above 0 and at most 90"

// The fractures whose planes are within `radius` of this one.
pub data FractureSet {
  name: Text,
  dip: Inclination,
  dip_direction: Azimuth,
  radius: Radius,
  friction: Inclination? = none,
}

// The name for the fractures that are in no set.
pub const other_set = "other"

// Each field is a column of its file, which a module in src/input reads. A set's friction is read
// apart from the rest of its row.
pub Fracture is csv.Csv
pub Wall is csv.Csv
pub FractureSet is csv.Csv { skip friction }
