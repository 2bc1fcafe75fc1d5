import ./plays { in_tune, played }
import ./tuning { ChainMillimeters, Grams }

const untuned_acts: List<Act> = [:wrong_chain, :heirloom, :critic, :full_house]

fn drowsiness(performance: Performance) -> List<Int> {
  performance.audience.volunteers.map(volunteer => Int(volunteer.drowsiness))
}

test "the overture succeeds as it's set, and no other act does" {
  act = each(Act.all)
  verdict = played(act, act.first_tuning(), act.first_pull()).verdict()
  expect verdict == some(if act == :overture { Verdict.ovation } else { :out_of_time })
}

test "the first act asks for nothing but the tuning" {
  (weight, length, stiffness) = each((60, 300, 60), (90, 360, 75), (80, 240, 100), (120, 240, 150))
  tuning = Tuning { weight: Grams(weight), length: ChainMillimeters(length), stiffness }
  expect played(:wrong_chain, tuning, Act.wrong_chain.first_pull()).verdict() == some(:ovation)
}

// Acts I to IV start far out of tune.
test "the hardest pull can put any act's house to sleep untuned, but gets no applause" {
  (act, reading, twist, tenths) = each(
    (Act.wrong_chain, 291, 53, 269),
    (Act.heirloom, 157, 40, 362),
    (Act.critic, 266, 20, 210),
    (Act.full_house, 168, 53, 301),
  )
  hardest = Pull { ..act.first_pull(), down: 120, aside: 150, twist: pull.Twist(twist) }
  performance = played(act, act.first_tuning(), hardest)
  expect act.first_tuning().reading() == reading
  expect performance.verdict() == some(:no_applause) and performance.tenths() == tenths
}

test "the overture gets no applause out of tune either" {
  hardest = Pull { ..Act.overture.first_pull(), down: 120, aside: 150 }
  expect played(:overture, Tuning { ..in_tune, length: 311 }, hardest).verdict()
    == some(:no_applause)
}

test "out of tune, a middling pull leaves someone awake, even with full twist" {
  (act, twist) = (each(untuned_acts), each(0, 30, 60, 100))
  middling = Pull { ..act.first_pull(), down: 80, aside: 50, twist: pull.Twist(twist) }
  expect played(act, act.first_tuning(), middling).verdict() is some(:out_of_time | :critic_asleep)
}

test "out of tune, a pull that's only 3 cm aside leaves someone awake, however deep it is" {
  act = each(untuned_acts)
  narrow = Pull { ..act.first_pull(), down: each(60, 120), aside: 30, twist: each(30, 100) }
  expect played(act, act.first_tuning(), narrow).verdict() is some(:out_of_time | :critic_asleep)
}

test "the heirloom needs a twist, or its swing never leaves one line" {
  tuning = Tuning { weight: 115, length: 300, stiffness: 115 }
  pull = Act.heirloom.first_pull()
  expect drowsiness(played(:heirloom, tuning, pull)) == [0, 0, 5, 5, 0, 0, 0, 5, 5, 0]
  expect played(:heirloom, tuning, Pull { ..pull, twist: 27 }).verdict() == some(:ovation)
}

test "the critic can be left awake, and the act ends if he isn't" {
  pull = Pull { down: 80, aside: 30, bearing: 75, twist: 24 }
  spared = played(:critic, in_tune, pull)
  expect spared.verdict() == some(:ovation) and drowsiness(spared) == [3, 5, 5, 5, 5, 5, 5]
  expect played(:critic, in_tune, Pull { ..pull, twist: 20 }).verdict() == some(:critic_asleep)
}

test "a short chain is quick enough for the full house" {
  tuning = Tuning { weight: 80, length: 240, stiffness: 100 }
  pull = Pull { down: 90, aside: 50, bearing: 90, twist: 60 }
  expect played(:full_house, tuning, pull).verdict() == some(:ovation)
}

test "the curtain falls on the last tick of each act's time, and not before" {
  (act, seconds) = each(
    (Act.overture, 90),
    (Act.wrong_chain, 90),
    (Act.heirloom, 90),
    (Act.critic, 100),
    (Act.full_house, 60),
    (Act.six_points, 90),
    (Act.eight_points, 90),
    (Act.ten_points, 90),
    (Act.twelve_points, 90),
  )
  var performance = Performance(act, in_tune, Pull { down: 50, aside: 0, bearing: 0, twist: 0 })
  performance.advance(seconds * 240 - 1)
  expect performance.verdict() is none and performance.seconds_left() == 1
  performance.advance(240)
  expect performance.verdict() == some(:out_of_time) and performance.tenths() == seconds * 10
}

// The critic's act as its time runs out, after five swings along each of these lines.
fn verdict_at_the_curtain(headings: [gauge.Heading]) -> Verdict? {
  var performance = Performance(:critic, in_tune, Act.critic.first_pull())
  for heading in headings {
    for _ in 0..5 {
      performance.audience.see(gauge.Swing { heading, reach: 100 })
    }
  }

  performance.ticks = 100 * ticks_per_second
  performance.verdict()
}

// A last-moment win beats the curtain, and the critic's nap beats both.
test verdict_at_the_curtain {
  [0, 50]          => some(:out_of_time)
  [0, 50, 130]     => some(:ovation)
  [0, 50, 130, 90] => some(:critic_asleep)
  [90]             => some(:critic_asleep)
}

test "in tune, the swing steps round the room by even turns" {
  swings =
    played(:overture, in_tune, Pull { down: 95, aside: 30, bearing: 0, twist: 27 }).audience.swings
  for i in 0..15 {
    expect gauge.turn(swings[i].heading, 162 - i / 3 * 36).abs() <= 1
  }
}

test "after a hard pull, the step is from 60 to 70 degrees at every tick from 8 seconds on" {
  var performance =
    Performance(:overture, in_tune, Pull { down: 120, aside: 100, bearing: 0, twist: 53 })
  performance.advance(8 * ticks_per_second)
  while performance.verdict() is none {
    performance.advance(1)
    expect performance.last_step() is some(-70..=-60)
  }
}

// README.md's rule for the arms, as each one's widest swing and the tip that finished it. `tips`
// says how far out each finished half went, and each swing comes with the index of the half that it
// was counted at the end of.
fn plain_arms(tips: [F64], swings: [(Int, Swing)]) -> List<(Swing?, F64)> {
  var starts: List<Int> = [0]
  for i in 1..tips.size - 1 {
    if tips[i] < tips[i - 1] and tips[i] < tips[i + 1] { starts.push(i + 1) }
  }

  List.filled_by(starts.size - 1, arm => {
    own = swings.filter(((half, _)) => starts[arm] <= half < starts[arm + 1])
    widest = own.sorted_by(((half, swing)) => (-swing.reach, half)).first()
    (widest.map(((_, swing)) => swing), tips[starts[arm + 1] - 1])
  })
}

fn plain_clean_lines(tips: [F64], swings: [(Int, Swing)]) -> List<Heading?> {
  plain_arms(tips, swings).map(((widest, meters)) => {
    swing = try widest
    if 3.0 * (meters * 1000.0) > F64(swing.reach) { none } else { some(swing.heading) }
  })
}

fn plain_step(tips: [F64], swings: [(Int, Swing)]) -> Int? {
  lines = plain_arms(tips, swings).map(((widest, _)) => widest?.heading)
  for arm in reverse 1..lines.size {
    if (lines[arm - 1], lines[arm]) is (some(from), some(to)) {
      clockwise = (from - to).floor_mod(180)
      return if clockwise < 90 { -clockwise } else { 180 - clockwise }
    }
  }

  none
}

test "the last step and the clean arms always go by the finished arms of the watch's own path" (
  tuning: Tuning,
  pull: Pull,
) {
  var performance = Performance(:overture, each(in_tune, tuning), pull)
  var tips = List<F64>(), swings = List<(Int, Swing)>(), farthest = vectors.vec2(0.0, 0.0)
  for _ in 0..300 {
    for _ in 0..24 {
      performance.advance(1)
      place = performance.watch.position.xy()
      if performance.audience.swings.get(swings.size) is some(swing) {
        swings.push((tips.size, swing))
      }

      is_past_middle = place.dot(farthest) < 0.0
      if is_past_middle { tips.push(farthest.length()) }
      if is_past_middle or place.length() > farthest.length() { farthest = place }
    }

    expect performance.last_step() == plain_step(tips, swings)
    expect performance.clean_lines() == plain_clean_lines(tips, swings)
  }
}

// Each arm follows so soon that the watch goes out along one, and comes back along the next.
test "the corner between two arms of a star isn't counted as a short swing" {
  tuning = Tuning { weight: 110, length: 246, stiffness: 137 }
  pull = Pull { down: 79, aside: 60, bearing: 175, twist: -94 }
  reaches = played(:critic, tuning, pull).audience.swings.map(swing => swing.reach)
  expect reaches.size >= 10 and reaches.filter(reach => reach < 70) == []
}

test "a bounce straight down makes nobody drowsy" (tuning: Tuning, down: pull.Down) {
  var performance = Performance(:overture, tuning, Pull { down, aside: 0, bearing: 0, twist: 50 })
  performance.advance(20 * ticks_per_second)
  expect performance.audience.swings.is_empty()
}

test "it plays out in the same way however the time is cut up" (pull: Pull, frames: List<u8>) {
  var in_pieces = Performance(:overture, in_tune, pull), whole = copy in_pieces
  for ticks in frames { in_pieces.advance(ticks) }
  whole.advance(frames.sum(ticks => Int(ticks)))
  expect in_pieces == whole
}

test "the energy on the trail never rises" (tuning: Tuning, pull: Pull) {
  var performance = Performance(:overture, tuning, pull)
  performance.advance(10 * ticks_per_second)
  trail = performance.trail
  expect trail.size == 481
  for i in 1..trail.size { expect trail[i].energy <= trail[i - 1].energy }
}

test "the trail marks the place beneath the watch at every fifth tick" (pull: Pull) {
  var performance = Performance(:overture, in_tune, pull), watch = Watch(in_tune, pull)
  performance.advance(104)
  expect performance.trail.size == 21
  for mark in performance.trail {
    expect mark.place == vectors.vec2(watch.position.x, watch.position.y)
    expect mark.energy == watch.energy() and mark.sway_energy == watch.sway_energy()
    for _ in 0..5 { watch.tick() }
  }
}

test "the sketch is the first twenty seconds of the trail that follows" {
  (pull, air) = (Act.overture.first_pull(), Air(each(8, 0, 50)))
  sketch = Performance(:overture, in_tune, pull, air: air).sketch()
  expect sketch == played(:overture, in_tune, pull, air: air).trail[..961]
}

test "another air changes the overture, and no other act" {
  (act, pull) = (each(Act.all), Act.overture.first_pull())
  is_same = played(act, in_tune, pull, air: each(0, 50)) == played(act, in_tune, pull)
  expect is_same == (act != :overture)
}

fn twisted(twist: pull.Twist) -> Pull { Pull { ..Act.six_points.first_pull(), twist } }

fn filled_lines(performance: Performance) -> Int {
  (performance.requested_star() else panic("this act asks for no star")).filled()
}

// The fewest and the most lines that the score shows, from that second until the curtain.
fn lines_until_curtain(act: Act, tuning: Tuning, pull: Pull, from: Int) -> (Int?, Int?) {
  var performance = Performance(act, tuning, pull), counts = List<Int>()
  performance.advance(from * ticks_per_second)
  while performance.verdict() is none {
    counts.push(filled_lines(performance))
    performance.advance(24)
  }

  expect performance.verdict() == some(:out_of_time)
  (counts.min(), counts.max())
}

test "with no twist, every arm falls on one line" {
  expect lines_until_curtain(:six_points, in_tune, twisted(0), 8) == (some(1), some(1))
}

test "the wrong star doesn't count" {
  expect lines_until_curtain(:twelve_points, in_tune, twisted(48), 0).1 == 3
  expect lines_until_curtain(:six_points, in_tune, twisted(22), 0).1 == 1
}

test "a scribble puts everyone to sleep, and fills no line" {
  tuning = Tuning { weight: 80, length: 240, stiffness: 100 }
  pull = Pull { down: 120, aside: 150, bearing: 0, twist: 48 }
  var performance = Performance(:six_points, tuning, pull)
  performance.advance(17 * ticks_per_second)
  expect performance.sleepers() == 6 and performance.verdict() is none
  expect lines_until_curtain(:six_points, tuning, pull, 0).1 == 0
}

test "a star that only just closes waits for the last sleepers" {
  var performance = Performance(:ten_points, in_tune, twisted(62))
  while performance.owes_a_star() and performance.verdict() is none { performance.advance(1) }
  expect performance.clean_lines() == [144, 71, 178, 105, 32, 139].map(line => Heading.of(line))
  expect performance.tenths() == 407 and performance.verdict() is none
}

test "a later arm can begin the run that closes" {
  performance = played(:ten_points, in_tune, twisted(59))
  clean_lines = performance.clean_lines()
  expect clean_lines.size == 10
  expect performance.requested_star()?.spokes.first()?.line == clean_lines[4]
}

test "6 cm aside, the fourth and sixth arms just miss being clean" {
  clean_lines = played(:six_points, in_tune, Pull { ..twisted(49), aside: 60 }).clean_lines()
  expect clean_lines[..7].map(line => line is not none)
    == [true, true, true, false, true, false, true]
}

test "a star that closes on the last tick wins, and one that's still open doesn't" {
  var performance = played(:ten_points, in_tune, twisted(61))
  var just_before = Performance(:ten_points, in_tune, twisted(61))
  just_before.advance(performance.ticks - 1)
  performance.ticks = 90 * ticks_per_second
  just_before.ticks = 90 * ticks_per_second
  expect performance.verdict() == some(:ovation)
  expect just_before.sleepers() == 10 and just_before.verdict() == some(:out_of_time)
}
