// Turns the time between the screen's frames into whole ticks of the act.
import ./watch { ticks_per_second }

// How many times faster the act goes by when it's hurried.
pub const hurry = 4

pub const microseconds_per_second = 1_000_000

// A hidden tab gets no frames, so a longer gap than this many microseconds counts as this long.
const longest_frame = 250_000

// In microseconds.
pub type FrameTime = Int where 0 <= it <= longest_frame

pub fn frame_time(gap_milliseconds: F64) -> FrameTime {
  claim if 0.0 <= gap_milliseconds <= 250.0 {
    (F64(result) - gap_milliseconds * 1000.0).abs() <= 0.501
  }

  // A slow screen still plays, and never freezes the act.
  claim if gap_milliseconds > 250.0 { result == 250_000 }

  (gap_milliseconds * 1000.0).round().to_int_clamped(0, longest_frame)
}

// `spare` is the time that was too short to play, in millionths of a tick.
pub type Pace { spare: Int = 0 }
  claim 0 <= @spare < microseconds_per_second

pub fn Pace.new() -> Pace { Pace {} }

pub fn Pace.ticks_in(edit self, frame: FrameTime, is_hurried: Bool) -> Int {
  // No time is lost or made up, at any frame rate.
  spec speed = if is_hurried { 4 } else { 1 }
  claim result * 1_000_000 + @spare == old @spare + frame * speed * ticks_per_second

  // However long the tab was hidden, it costs the act a quarter of a second's play at most.
  claim 0 <= result * 4 <= speed * ticks_per_second

  due = @spare + frame * (if is_hurried { hurry } else { 1 }) * ticks_per_second
  @spare = due % microseconds_per_second
  due / microseconds_per_second
}
