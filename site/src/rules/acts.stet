// The evening's bill: who is on stage for each act, and what the hypnotist starts with.
import ./pull { Bearing, Pull }
import ./star { Request }
import ./tuning { Tuning }

// Act V has a row for each request, since each has its own volunteers and its own best time.
pub table Act   | number: Str | title: Str        | seat_count: Int | seconds: Int {
  overture      | ""          | "Overture"        | 10              | 90
  wrong_chain   | "I"         | "The Wrong Chain" | 6               | 90
  heirloom      | "II"        | "The Heirloom"    | 10              | 90
  critic        | "III"       | "The Critic"      | 7               | 100
  full_house    | "IV"        | "Full House"      | 14              | 60
  six_points    | "V"         | "By Request"      | 6               | 90
  eight_points  | "V"         | "By Request"      | 8               | 90
  ten_points    | "V"         | "By Request"      | 10              | 90
  twelve_points | "V"         | "By Request"      | 12              | 90
}

// The bill lists Act V once, by the request that it starts with.
pub const billed: List<Act> = [
  :overture, :wrong_chain, :heirloom, :critic, :full_house, :six_points,
]

// All that goes under this act's name on the bill.
pub fn Act.versions(self) -> List<Act> { Act.all.filter(act => act.number == @number) }

pub table Act.request(self) -> Request? {
  :six_points    => some(:six)
  :eight_points  => some(:eight)
  :ten_points    => some(:ten)
  :twelve_points => some(:twelve)
  else           => none
}

// The seats are evenly spaced, counterclockwise from the right of the stage.
pub fn Act.seats(self) -> List<Bearing> {
  List.filled_by(@seat_count, i => Bearing(360 * i / @seat_count))
}

// The critic has to be left awake.
pub fn Act.is_critic(self, seat: Bearing) -> Bool { self == :critic and seat == 0 }

pub fn Act.sleepers_wanted(self) -> Int {
  // His own act has just one critic, and the others have none.
  claim result == if self == :critic { @seat_count - 1 } else { @seat_count }

  @seats().count(seat => not @is_critic(seat))
}

pub fn Act.has_fixed_weight(self) -> Bool { self == :heirloom }

pub fn Act.has_air_slider(self) -> Bool { self == :overture }

// The act that follows this one on the bill.
pub fn Act.next(self) -> Act? {
  place = try billed.find_where(act => act.number == @number)
  billed.get(place + 1)
}

pub table Act.first_tuning(self) -> Tuning {
  :overture    => Tuning { weight: 80, length: 300, stiffness: 80 }
  :wrong_chain => Tuning { weight: 60, length: 320, stiffness: 140 }
  :heirloom    => Tuning { weight: 115, length: 260, stiffness: 65 }
  :critic      => Tuning { weight: 70, length: 340, stiffness: 125 }
  :full_house  => Tuning { weight: 105, length: 350, stiffness: 55 }
  :six_points or :eight_points or :ten_points or :twelve_points => Act.overture.first_tuning()
}

pub table Act.first_pull(self) -> Pull {
  :overture    => Pull { down: 95, aside: 30, bearing: 0, twist: 61 }
  :wrong_chain => Pull { down: 65, aside: 50, bearing: 0, twist: 53 }
  :heirloom    => Pull { down: 80, aside: 30, bearing: 0, twist: 0 }
  :critic      => Pull { down: 80, aside: 30, bearing: 290, twist: 30 }
  :full_house  => Pull { down: 60, aside: 15, bearing: 0, twist: 10 }
  :six_points or :eight_points or :ten_points or :twelve_points => Pull { ..Act.overture.first_pull(), twist: 0 }
}
