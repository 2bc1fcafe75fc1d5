// The star that the house asks for, and how much of it the finished arms have drawn.
//
// `clean_lines` has one item for each finished arm in turn, which is none unless the arm is clean.
import ./gauge { Heading, turn }

// An arm fills a spoke if it's within this many degrees of it.
pub const spoke_leeway = 5

// Each spoke goes through the middle, so it ends in two points.
pub table Request | points: Int | spoke_count: Int | degrees_apart: Int {
  six             | 6           | 3                | 60
  eight           | 8           | 4                | 45
  ten             | 10          | 5                | 36
  twelve          | 12          | 6                | 30
}

pub data Spoke { line: Heading, is_filled: Bool }

// The spokes are those of the run that closed the star, or else of the longest run that ends with
// the latest arm. With no such run, there are none.
pub data Star { spokes: List<Spoke>, is_closed: Bool }

pub fn Star.filled(self) -> Int {
  claim (result == @spokes.size) == every spoke in @spokes { spoke.is_filled }

  @spokes.count(spoke => spoke.is_filled)
}

// The line on which one more clean arm closes the star, and how many degrees the latest arm was
// from closing it, if it had the chance.
pub data ClosingHint { line: Heading, missed_by: Int? }

// The arm is clean, and within 5 degrees of that spoke, counting from 0 at the first arm's line.
spec fn is_on_spoke(points: Int, first: Heading?, arm: Heading?, spoke: Int) -> Bool {
  (first, arm) is (some(from), some(line))
    and (line - from - spoke * (360 / points) + 5).floor_mod(180) <= 10
}

// There's an arm or more, and each is on a different spoke.
spec fn makes_run(points: Int, arms: [Heading?]) -> Bool {
  arms.size >= 1 and every i in 0..arms.size {
    any spoke in 0..points / 2 {
      is_on_spoke(points, arms[0], arms[i], spoke)
        and every earlier in 0..i { not is_on_spoke(points, arms[0], arms[earlier], spoke) }
    }
  }
}

// The latest arms are a run, with one for each spoke.
spec fn ends_with_full_run(points: Int, clean_lines: [Heading?]) -> Bool {
  start = clean_lines.size - points / 2
  start >= 0 and makes_run(points, clean_lines[start..])
}

// The arms just before `last` are a run with one for each spoke, and it's back on their first line.
spec fn closes_at(points: Int, clean_lines: [Heading?], last: Int) -> Bool {
  start = last - points / 2
  0 <= start < last < clean_lines.size
    and makes_run(points, clean_lines[start..last])
    and is_on_spoke(points, clean_lines[start], clean_lines[last], 0)
}

pub spec fn has_closed(points: Int, clean_lines: [Heading?]) -> Bool {
  any last in 0..clean_lines.size { closes_at(points, clean_lines, last) }
}

// These are all of the run's spokes, and just those that it has an arm on are filled.
spec fn shows_run(points: Int, spokes: [Spoke], run: [Heading?]) -> Bool {
  run.first() is some(some(first)) and spokes.size == points / 2 and every i, spoke in spokes {
    spoke.line == (first + i * (360 / points)) % 180
      and spoke.is_filled == any arm in run { is_on_spoke(points, first, arm, i) }
  }
}

pub fn Request.star(self, clean_lines: [Heading?]) -> Star {
  claim result.is_closed == has_closed(@points, clean_lines)

  // The first run to close is the one that's shown.
  claim every last in 0..clean_lines.size {
    if closes_at(@points, clean_lines, last)
        and every earlier in 0..last { not closes_at(@points, clean_lines, earlier) } {
      shows_run(@points, result.spokes, clean_lines[last - @points / 2..last])
    }
  }

  // A star never closes with a spoke missing.
  claim if result.is_closed {
    every spoke in result.spokes { spoke.is_filled }
  }

  // Until then it's the longest run that ends with the latest arm, if there's one.
  claim if not result.is_closed {
    every start in 0..clean_lines.size {
      if makes_run(@points, clean_lines[start..])
          and every earlier in 0..start { not makes_run(@points, clean_lines[earlier..]) } {
        shows_run(@points, result.spokes, clean_lines[start..])
      }
    }
  }

  claim if not result.is_closed and clean_lines.last() is not some(some(_)) {
    result.spokes.is_empty()
  }

  // An open star shows every spoke filled just when its latest arms have filled them.
  claim if not result.is_closed {
    (result.filled() == @points / 2) == ends_with_full_run(@points, clean_lines)
  }

  count = @spoke_count
  for last in count..clean_lines.size {
    run = clean_lines[last - count..last]
    if run[0] is some(first) and @spoke_under(first, clean_lines[last]) == 0 and @is_run(run) {
      proof only_a_full_run_fills_every_spoke(self, run)
      return Star { spokes: @spokes_of(run), is_closed: true }
    }
  }

  // A run's later arms needn't be a run themselves, so each start is tried.
  for start in 0..clean_lines.size {
    invariant if 0 <= clean_lines.size - count < start {
      not makes_run(@points, clean_lines[clean_lines.size - count..])
    }

    run = clean_lines[start..]
    if @is_run(run) {
      proof only_a_full_run_fills_every_spoke(self, run)
      return Star { spokes: @spokes_of(run), is_closed: false }
    }
  }

  Star { spokes: [], is_closed: false }
}

pub fn Request.closing_hint(self, clean_lines: [Heading?]) -> ClosingHint? {
  // It's due just when every spoke is filled, and the star has yet to close.
  claim (result is not none)
    == (ends_with_full_run(@points, clean_lines) and not has_closed(@points, clean_lines))

  // It names the run's first line, and a clean arm there does close the star.
  spec start = clean_lines.size - @points / 2
  claim if result is some(hint) {
    clean_lines[start] == hint.line and has_closed(@points, clean_lines + [some(hint.line)])
  }

  // It tells of a miss just when the latest arm came straight after a full run. That's the shorter
  // turn from that run's first line, and is never one that would have closed the star.
  claim if result is some(hint) {
    (hint.missed_by is not none)
      == (start >= 1 and makes_run(@points, clean_lines[start - 1..clean_lines.size - 1]))
  }

  claim if result?.missed_by is some(miss) {
    (clean_lines[start - 1], clean_lines[clean_lines.size - 1]) is (some(aim), some(line))
      and miss == min((line - aim).abs(), 180 - (line - aim).abs())
      and miss > 5
  }

  star = @star(clean_lines)
  if star.is_closed or star.filled() != @spoke_count { return none }
  line = clean_lines[clean_lines.size - @spoke_count] else panic("a run begins with a clean arm")
  ClosingHint { line, missed_by: @latest_miss(clean_lines) }
}

fn Request.latest_miss(self, clean_lines: [Heading?]) -> Int? {
  last = clean_lines.size - 1
  if last < @spoke_count { return none }
  run = clean_lines[last - @spoke_count..last]
  if not @is_run(run) { return none }
  turn(try run[0], try clean_lines[last]).abs()
}

fn Request.is_run(self, run: [Heading?]) -> Bool {
  claim result == makes_run(@points, run)

  some(some(first)) = run.first() else return false
  for i, line in run {
    spoke = @spoke_under(first, line) else return false
    if run[..i].any(earlier => @spoke_under(first, earlier) == spoke) { return false }
  }

  true
}

fn Request.spokes_of(self, run: [Heading?]) -> List<Spoke> {
  claim shows_run(@points, result, run)

  some(some(first)) = run.first() else panic("a run begins with a clean arm")
  List.filled_by(@spoke_count, spoke => Spoke {
    line: @spoke_line(first, spoke),
    is_filled: run.any(line => @spoke_under(first, line) == spoke),
  })
}

// The spokes are numbered from 0, counterclockwise from the first arm's line.
fn Request.spoke_line(self, first: Heading, spoke: Int) -> Heading {
  (first + spoke * @degrees_apart).floor_mod(180)
}

fn Request.spoke_under(self, first: Heading, arm: Heading?) -> Int? {
  claim if result is some(spoke) { 0 <= spoke < @points / 2 }
  claim every spoke in 0..@points / 2 {
    (result == spoke) == is_on_spoke(@points, first, arm, spoke)
  }

  line = try arm
  for spoke in 0..@spoke_count {
    if turn(@spoke_line(first, spoke), line).abs() <= spoke_leeway { return spoke }
  }

  none
}

// No later arms can open a star that has closed.
pub proof fn a_star_stays_closed(request: Request, clean_lines: [Heading?], count: Int) {
  require 0 <= count <= clean_lines.size
  claim if has_closed(request.points, clean_lines[..count]) {
    has_closed(request.points, clean_lines)
  }
}

// No two of a run's arms are on the same spoke, so none is left over just when there's one for
// each.
proof fn only_a_full_run_fills_every_spoke(request: Request, run: [Heading?]) {
  require makes_run(request.points, run)

  spec is_filled = every spoke in 0..request.spoke_count {
    any arm in run { is_on_spoke(request.points, run[0], arm, spoke) }
  }

  claim run.size <= request.spoke_count and is_filled == (run.size == request.spoke_count)

  some(first) = run[0] else return
  spokes = run.map(arm => request.spoke_under(first, arm) else -1)

  pigeonhole_in_range(spokes, spoke => spoke, 0, request.spoke_count)
  if is_filled {
    pigeonhole(range_list(0, request.spoke_count), spoke => spoke, spokes)
  }
}
