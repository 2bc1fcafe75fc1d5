// The ring of volunteers, and what the swings do to them.
import ./gauge { Heading, Swing, turn }
import ./pull { Bearing }

pub const swings_to_sleep = 5

// A swing runs across someone's view if it's within this many degrees of square to their gaze.
pub const leeway = 20

// How many swings have crossed someone's view while they were awake.
pub type Drowsiness = Int where 0 <= it <= swings_to_sleep

// Everyone faces the middle of the ring.
pub data Volunteer { seat: Bearing, drowsiness: Drowsiness = 0 }

pub fn Volunteer.is_asleep(self) -> Bool { @drowsiness == swings_to_sleep }

pub type Audience {
  pub readonly volunteers: List<Volunteer>,
  pub readonly swings: List<Swing> = [],
}
  // Drowsiness comes from the swings that crossed a volunteer's view, and from nothing else.
  claim every volunteer in @volunteers {
    volunteer.drowsiness == min(crossings(@swings, volunteer.seat), swings_to_sleep)
  }

spec fn crossings(swings: [Swing], seat: Bearing) -> Int {
  swings.count(swing => runs_across(swing.heading, seat))
}

pub proof fn sleep_takes_five_crossings(audience: Audience) {
  claim every volunteer in audience.volunteers {
    volunteer.is_asleep() == (crossings(audience.swings, volunteer.seat) >= 5)
  }
}

pub fn Audience.new(seats: [Bearing]) -> Audience {
  claim result.swings.is_empty()
  claim result.volunteers == seats.map(seat => Volunteer { seat })

  Audience { volunteers: seats.map(seat => Volunteer { seat }) }
}

pub fn Audience.see(edit self, swing: Swing) {
  claim @swings == old @swings + [swing]
  claim @volunteers.size == old @volunteers.size

  // Nobody moves, wakes, or drops off from further away than one swing.
  claim every i, was in old @volunteers {
    @volunteers[i].seat == was.seat and 0 <= @volunteers[i].drowsiness - was.drowsiness <= 1
  }

  // A watch that swings toward someone and away again does nothing to them.
  claim every i, was in old @volunteers {
    if turn(was.seat % 180, swing.heading).abs() <= 45 { @volunteers[i] == was }
  }

  @swings.push(swing)
  for edit volunteer in @volunteers {
    if runs_across(swing.heading, volunteer.seat) and not volunteer.is_asleep() {
      volunteer.drowsiness += 1
    }
  }
}

pub fn runs_across(heading: Heading, seat: Bearing) -> Bool {
  // The angle between the swing and the line from the seat to the middle is 70 to 110 degrees.
  claim result == (70 <= (heading - seat).floor_mod(180) <= 110)

  turn((seat + 90) % 180, heading).abs() <= leeway
}
