// The star that the house asks for, and how much of it the finished arms have drawn.
//
// `lines` always has one item for each arm in turn, which is none unless the arm is clean.
import ./gauge { Heading, turn }

// An arm fills a spoke if it's within this many degrees of it.
pub const spoke_leeway = 5

// Each spoke goes through the middle, so it ends in two points.
pub table Request | points: Int | spoke_count: Int | degrees_apart: Int {
  six             | 6           | 3                | 60
  eight           | 8           | 4                | 45
  ten             | 10          | 5                | 36
  twelve          | 12          | 6                | 30
}

pub data Spoke { line: Heading, is_filled: Bool }

// The spokes are those of the run that closed the star, or else of the longest run that ends with
// the latest arm. With no such run, there are none.
pub data Star { spokes: List<Spoke>, is_closed: Bool }

pub fn Star.filled(self) -> Int { @spokes.count(spoke => spoke.is_filled) }

pub fn Request.star(self, lines: [Heading?]) -> Star {
  count = @spoke_count
  for last in count..lines.size {
    run = lines[last - count..last]
    if run[0] is some(first) and fills(lines[last], first) and @is_run(run) {
      return Star { spokes: @spokes_of(run), is_closed: true }
    }
  }

  // A run's later arms needn't be a run themselves, so each start is tried.
  for start in max(lines.size - count, 0)..lines.size {
    run = lines[start..]
    if @is_run(run) { return Star { spokes: @spokes_of(run), is_closed: false } }
  }

  Star { spokes: [], is_closed: false }
}

fn Request.is_run(self, lines: [Heading?]) -> Bool {
  some(some(first)) = lines.first() else return false
  spokes = @spoke_lines(first)
  lines.all(line => spokes.any(spoke => fills(line, spoke)))
    and spokes.all(spoke => lines.count(line => fills(line, spoke)) <= 1)
}

fn Request.spokes_of(self, run: [Heading?]) -> List<Spoke> {
  some(some(first)) = run.first() else panic("a run begins with a clean arm")
  @spoke_lines(first).map(line => Spoke { line, is_filled: run.any(arm => fills(arm, line)) })
}

fn Request.spoke_lines(self, first: Heading) -> List<Heading> {
  List.filled_by(@spoke_count, i => Heading((first + i * @degrees_apart) % 180))
}

fn fills(line: Heading?, spoke: Heading) -> Bool {
  line is some(heading) and turn(spoke, heading).abs() <= spoke_leeway
}
