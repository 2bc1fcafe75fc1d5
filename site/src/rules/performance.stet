// One try at an act, from the moment that the watch is let go until the house gives its verdict.
import vectors { Vec2 }
import ./acts { Act }
import ./arms
import ./audience { Audience }
import ./gauge { Gauge, Heading, Swing, followed }
import ./pull { Pull }
import ./star { ClosingHint, Star, has_closed }
import ./tuning { Tuning }
import ./watch { Air, Watch, ticked, ticks_per_second, usual_air }

const sketch_seconds = 20
const ticks_per_mark = 5
pub const marks_per_second = ticks_per_second / ticks_per_mark

pub type Verdict = ovation | no_applause | critic_asleep | out_of_time

// What the watch was doing at one moment. `place` is on the floor beneath it.
pub data Mark { place: Vec2<F64>, energy: F64, sway_energy: F64 }

pub type Performance {
  pub readonly act: Act,
  pub readonly pull: Pull,
  pub readonly watch: Watch,
  pub readonly audience: Audience,
  pub readonly first_energy: F64,
  pub readonly trail: List<Mark>,
  gauge: Gauge,
  ticks: Int = 0,
}
  claim not (@watch.energy() > @first_energy)

  // No act runs over its time, and everyone stays in the seat that the act gave them.
  claim 0 <= @ticks <= @act.seconds * ticks_per_second
  claim @audience.volunteers.map(volunteer => volunteer.seat) == @act.seats()

  // Acts I to V always have the usual air, which every best time was set in.
  claim @act == :overture or @watch.air == 8

  // The watch is left alone. It's the one that was let go, and has moved once for each tick.
  claim identical(@watch, watch_after(Watch(@watch.tuning, @pull, air: @watch.air), @ticks))

  // The gauge has followed it all the way, and the audience has seen just what that found.
  claim identical(@gauge, reading_at(Watch(@watch.tuning, @pull, air: @watch.air), @ticks).0)
  claim @audience.swings == swings_after(Watch(@watch.tuning, @pull, air: @watch.air), @ticks)

spec fn watch_after(first: Watch, ticks: Int) -> Watch {
  if ticks <= 0 { first } else { ticked(watch_after(first, ticks - 1)) }
}

spec fn reading_at(first: Watch, tick: Int) -> (Gauge, Swing?) {
  if tick <= 0 { return (Gauge(), none) }
  followed(reading_at(first, tick - 1).0, watch_after(first, tick).position.xy())
}

spec fn swings_after(first: Watch, ticks: Int) -> [Swing] {
  if ticks <= 0 { return [] }
  earlier = swings_after(first, ticks - 1)
  if reading_at(first, ticks).1 is some(swing) { earlier + [swing] } else { earlier }
}

pub fn Performance.new(act: Act, tuning: Tuning, pull: Pull, air: Air = usual_air) -> Performance {
  // Each try starts afresh, with everyone wide awake and the act's whole time to go.
  claim result.audience.swings.is_empty()
  claim every volunteer in result.audience.volunteers { volunteer.drowsiness == 0 }
  claim result.act == act and result.pull == pull and result.ticks == 0 and result.verdict() is none
  claim identical(result.watch, Watch(tuning, pull, air: if act == :overture { air } else { 8 }))
  claim identical(result.gauge, Gauge())

  watch = Watch(tuning, pull, air: if act.has_air_slider() { air } else { usual_air })
  Performance {
    act,
    pull,
    watch,
    audience: Audience(act.seats()),
    first_energy: watch.energy(),
    trail: [mark_of(watch)],
    gauge: Gauge(),
  }
}

fn mark_of(watch: Watch) -> Mark {
  Mark { place: watch.position.xy(), energy: watch.energy(), sway_energy: watch.sway_energy() }
}

pub fn Performance.seconds(self) -> F64 { F64(@ticks) / F64(ticks_per_second) }

pub fn Performance.tenths(self) -> Int {
  claim result * ticks_per_second <= @ticks * 10 < (result + 1) * ticks_per_second

  @ticks * 10 / ticks_per_second
}

pub fn Performance.seconds_left(self) -> Int {
  claim result == (@act.seconds * ticks_per_second - @ticks).ceil_div(ticks_per_second)

  @act.seconds - @ticks / ticks_per_second
}

// The critic doesn't count.
pub fn Performance.sleepers(self) -> Int {
  claim result
    == @audience.volunteers.count(one => one.drowsiness == 5 and not @act.is_critic(one.seat))

  // The score never passes its target, and reaches it just when nobody else is left awake.
  claim result <= @act.sleepers_wanted()
  claim (result == @act.sleepers_wanted()) == every volunteer in @audience.volunteers {
    volunteer.drowsiness == 5 or @act.is_critic(volunteer.seat)
  }

  @audience.volunteers.count(one => one.is_asleep() and not @act.is_critic(one.seat))
}

// The line of each finished arm, or none for one that has no counted swing.
pub fn Performance.lines(self) -> List<Heading?> {
  arms.finished(@gauge.tips).map(arm => arm.line())
}

// How far the star last stepped, in degrees counterclockwise.
pub fn Performance.last_step(self) -> Int? { arms.last_step(@lines()) }

// The line of each finished arm, or none for one that isn't clean.
pub fn Performance.clean_lines(self) -> List<Heading?> {
  arms.finished(@gauge.tips).map(arm => arm.clean_line())
}

// How far the star that was asked for has got. It's none in an act that asks for no star.
pub fn Performance.requested_star(self) -> Star? { (try @act.request()).star(@clean_lines()) }

// Once the verdict is in, no more arms will come.
pub fn Performance.closing_hint(self) -> ClosingHint? {
  if @verdict() is not none { return none }
  (try @act.request()).closing_hint(@clean_lines())
}

pub fn Performance.owes_a_star(self) -> Bool {
  // Only Act V asks for a star, and it has as many points as there are volunteers.
  claim result == (@act.number == "V" and not has_closed(@act.seat_count, @clean_lines()))

  @requested_star() is some(drawn) and not drawn.is_closed
}

// The trail as it will be a little later, which is long enough for the first few arms of a star.
pub fn Performance.sketch(self) -> List<Mark> {
  var rehearsal = copy self
  rehearsal.advance(sketch_seconds * ticks_per_second)
  rehearsal.trail
}

// This is none while the act is still going.
pub fn Performance.verdict(self) -> Verdict? {
  spec is_in_tune = 198 <= @watch.tuning.reading() <= 202
  spec are_just_the_others_asleep = every volunteer in @audience.volunteers {
    volunteer.is_asleep() != @act.is_critic(volunteer.seat)
  }

  spec is_done = are_just_the_others_asleep and not @owes_a_star()
  claim (result == some(:ovation)) == (is_done and is_in_tune)
  claim (result == some(:no_applause)) == (is_done and not is_in_tune)

  // The tuning has no say in when the act ends.
  claim (result is none)
    == (@ticks < @act.seconds * ticks_per_second
      and not is_done
      and not @audience.volunteers.any(one => one.is_asleep() and @act.is_critic(one.seat)))

  claim (result == some(:critic_asleep)) == any volunteer in @audience.volunteers {
    volunteer.is_asleep() and @act.is_critic(volunteer.seat)
  }

  // Otherwise the act goes on for just its own time. A win on the last tick is still a win.
  claim if result is none { @ticks < @act.seconds * ticks_per_second }
  claim if result == some(:out_of_time) { @ticks == @act.seconds * ticks_per_second }

  // The curtain never falls with time on the clock, or on a house that's all asleep and has
  // any star that it asked for.
  claim if result == some(:out_of_time) {
    @seconds_left() == 0 and (@sleepers() < @act.sleepers_wanted() or @owes_a_star())
  }

  volunteers = @audience.volunteers
  if volunteers.any(one => one.is_asleep() and @act.is_critic(one.seat)) { return :critic_asleep }
  if volunteers.all(one => one.is_asleep() or @act.is_critic(one.seat)) and not @owes_a_star() {
    return if @watch.tuning.pitch() == :in_tune { :ovation } else { :no_applause }
  }

  if @ticks >= @act.seconds * ticks_per_second { :out_of_time } else { none }
}

// Time passes in whole ticks, so the same pull plays out in the same way at any frame rate.
pub fn Performance.advance(edit self, ticks: Int) {
  claim not (@watch.energy() > old @watch.energy())
  claim @first_energy.bits() == old @first_energy.bits()
  claim before Audience.see(_, swing) { last Gauge.follow returned some(swing) }

  // All of the time passes, unless a verdict comes first. After that, nothing changes.
  spec due = old @ticks + max(ticks, 0)
  claim old @ticks <= @ticks <= due and (@ticks == due or @verdict() is not none)
  claim if (old self).verdict() is not none { identical(self, old self) }
  claim @act == old @act and @pull == old @pull and @watch.tuning == old @watch.tuning
  claim @watch.air == old @watch.air

  for _ in 0..ticks { @tick() }
}

fn Performance.tick(edit self) {
  // The audience is shown each swing that the gauge measures, just once, and no others.
  claim after Gauge.follow(_, _) returned some(swing) { Audience.see(_, swing) called }
  claim before Audience.see(_, swing) { last Gauge.follow returned some(swing) }
  claim Audience.see.calls.size <= 1
  claim if (old self).verdict() is not none { identical(self, old self) }

  // Until the verdict, each tick moves the watch once, and the gauge takes one reading.
  claim if (old self).verdict() is none {
    @ticks == old @ticks + 1 and Watch.tick.calls.size == 1 and Gauge.follow.calls.size == 1
  }

  // That reading is of the place beneath the watch, and the list of swings gains what it finds.
  claim if (old self).verdict() is none {
    (gauge, reading) = followed(old @gauge, @watch.position.xy())
    identical(@gauge, gauge) and match reading {
      some(swing) => @audience.swings == old @audience.swings + [swing]
      none => identical(@audience, old @audience)
    }
  }

  if @verdict() is not none { return }
  @watch.tick()
  @ticks += 1
  if @gauge.follow(@watch.position.xy()) is some(swing) { @audience.see(swing) }
  if @ticks % ticks_per_mark == 0 { @trail.push(mark_of(@watch)) }
}
