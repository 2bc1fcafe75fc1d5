// Where the hypnotist holds the watch, and how he lets it go.
//
// Places are measured from where the watch hangs at rest: x runs to the right, y runs to the back
// of the stage, and z runs up.
import json { Json }
import math { tau }
import vectors { Vec2, Vec3, vec2, vec3 }
import ./ends { Ends }
import ./tuning { Tuning }

// In millimeters. Less than zero lifts the watch.
pub type Down = Int where down_ends.low <= it <= down_ends.high
pub const down_ends = Ends { low: -60, high: 120 }

// In millimeters.
pub type Aside = Int where aside_ends.low <= it <= aside_ends.high
pub const aside_ends = Ends { low: 0, high: 150 }

// In degrees, counterclockwise from the right of the stage as seen from above.
pub type Bearing = Int where bearing_ends.low <= it <= bearing_ends.high
pub const bearing_ends = Ends { low: 0, high: 359 }

// A sideways flick of the wrist, as a percentage of the speed that would send the watch round in a
// circle. Without one, the swing could never leave the line along which it was pulled.
pub type Twist = Int where twist_ends.low <= it <= twist_ends.high
pub const twist_ends = Ends { low: -100, high: 100 }

pub data Pull { down: Down, aside: Aside, bearing: Bearing, twist: Twist }
pub Pull is Json

pub fn direction(degrees: Int) -> Vec2<F64> {
  radians = F64(degrees).to_radians()
  vec2(radians.cos(), radians.sin())
}

pub fn Pull.position(self) -> Vec3<F64> {
  Vec3.of(direction(@bearing) * F64(@aside), -F64(@down)) / 1000.0
}

pub fn Pull.velocity(self, tuning: Tuning) -> Vec3<F64> {
  circling = @position().xy().perpendicular() * (tau / tuning.swing_seconds())
  Vec3.of(circling * (F64(@twist) / 100.0), 0.0)
}

// The nearest pull to that place that the hypnotist can manage.
pub fn Pull.moved_to(self, place: Vec3<F64>) -> Pull {
  aside = (place.xy().length() * 1000.0).round().to_int_clamped(aside_ends.low, aside_ends.high)
  degrees = place.y.atan2(place.x).to_degrees().round().to_int_clamped(-180, 180)
  Pull {
    down: (-place.z * 1000.0).round().to_int_clamped(down_ends.low, down_ends.high),
    aside,
    bearing: if aside == 0 { @bearing } else { degrees.floor_mod(360) },
    twist: @twist,
  }
}
