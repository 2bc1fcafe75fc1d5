// The views from the balcony and the rafters, which turn places on the stage into points on a
// canvas and back.
import vectors { Vec2, Vec3, vec2, vec3 }

// The hypnotist raises or lowers his hand so that the watch always rests this far above the boards.
pub const floor_z = -0.24

// The camera looks down by 30 degrees, from this many meters away.
const distance = 2.4
const tilt_sine = 0.5
const tilt_cosine = 0.866

// How many meters of the stage have to fit across the canvas, and above and below the resting
// watch. That takes in the hand on the longest chain, and the nearest stool.
const scene_width = 0.95
const scene_above = 0.735
const scene_below = 0.475
const scene_height = scene_above + scene_below

// The size of the canvas, in the page's pixels.
pub data Camera { width: F64, height: F64 }

pub fn on_floor(place: Vec2<F64>) -> Vec3<F64> { Vec3.of(place, floor_z) }

fn Camera.zoom(self) -> F64 { min(@width / scene_width, @height / scene_height) }

fn Camera.middle(self) -> Vec2<F64> {
  vec2(@width / 2.0, (@height + (scene_above - scene_below) * @zoom()) / 2.0)
}

// Pixels to the meter, for something at that place.
pub fn Camera.scale_at(self, place: Vec3<F64>) -> F64 {
  @zoom() * distance / (distance + place.y * tilt_cosine - place.z * tilt_sine)
}

pub fn Camera.project(self, place: Vec3<F64>) -> Vec2<F64> {
  up = place.y * tilt_sine + place.z * tilt_cosine
  @middle() + vec2(place.x, -up) * @scale_at(place)
}

// The place under a point, among those that are `y` meters toward the back of the stage.
fn Camera.place_under(self, point: Vec2<F64>, y: F64) -> Vec3<F64> {
  // A pointer that's far off the canvas could otherwise aim behind the camera.
  ray = ((point - @middle()) / (@zoom() * distance)).map(slope => slope.clamp(-1.0, 1.0))
  z = (-ray.y * (distance + y * tilt_cosine) - y * tilt_sine) / (tilt_cosine - ray.y * tilt_sine)
  vec3(ray.x * (distance + y * tilt_cosine - z * tilt_sine), y, z)
}

// The view straight down, on a square canvas with sides of `size` pixels.
pub data Plan { size: F64 }

// In meters.
const plan_width = 0.6

pub fn Plan.scale(self) -> F64 { @size / plan_width }

pub fn Plan.project(self, place: Vec2<F64>) -> Vec2<F64> {
  vec2(place.x, -place.y) * @scale() + @size / 2.0
}

fn Plan.place_under(self, point: Vec2<F64>, z: F64) -> Vec3<F64> {
  from_middle = (point - @size / 2.0) / @scale()
  vec3(from_middle.x, -from_middle.y, z)
}

// A view in which the watch can be dragged.
pub type Lens = balcony(Camera) | rafters(Plan)

pub fn Lens.project(self, place: Vec3<F64>) -> Vec2<F64> {
  match self {
    :balcony(camera) => camera.project(place)
    :rafters(plan) => plan.project(place.xy())
  }
}

// A point says nothing of how far away a place is, so that's taken from `former`.
pub fn Lens.place_under(self, point: Vec2<F64>, former: Vec3<F64>) -> Vec3<F64> {
  match self {
    :balcony(camera) => camera.place_under(point, former.y)
    :rafters(plan) => plan.place_under(point, former.z)
  }
}
