import random

// An arm that isn't clean.
const ragged = -1

fn star_of(request: Request, clean_lines: [Int]) -> Star {
  request.star(clean_lines.map(line => Heading.of(line)))
}

// How many lines are filled, and whether the star is closed.
fn score(request: Request, clean_lines: [Int]) -> (Int, Bool) {
  star = star_of(request, clean_lines)
  (star.filled(), star.is_closed)
}

test score {
  :six, []                             => (0, false)
  :six, [10]                           => (1, false)
  :six, [10, 130, 70]                  => (3, false)
  :six, [10, 130, 70, 10]              => (3, true)
  :ten, [144, 71, 178, 105, 32, 139]   => (5, true)

  // Exactly 5 degrees passes, to either side and across 0, both on a spoke and at the close.
  :six, [2, 67, 117, 177]              => (3, true)
  :six, [2, 68]                        => (1, false)
  :six, [2, 116]                       => (1, false)
  :six, [2, 62, 122, 176]              => (1, false)

  // A spoke can't be filled twice, and an arm that isn't clean ends every run.
  :six, [0, 0, 0, 0]                   => (1, false)
  :eight, [0, 45, 90, 45]              => (2, false)
  :six, [0, 60, ragged]                => (0, false)
  :six, [0, 60, ragged, 120, 0]        => (2, false)

  // It takes the very next arm to close, on the first line and no other, after every spoke.
  :six, [0, 60, 120, ragged, 0]        => (1, false)
  :six, [0, 60, 120, 60]               => (2, false)
  :twelve, [0, 60, 120, 0, 60, 120, 0] => (3, false)

  // A run may begin inside another, and the longest counts even if its later arms are no run.
  :six, [0, 64, 128, 8, 68]            => (3, true)
  :six, [0, 65, 115]                   => (3, false)
}

fn hint_for(clean_lines: [Int]) -> (Int, Int?)? {
  hint = try Request.six.closing_hint(clean_lines.map(line => Heading.of(line)))
  (Int(hint.line), hint.missed_by)
}

test hint_for {
  [10, 70]                          => none
  [10, 70, 130]                     => some((10, none))
  [10, 70, 130, 15]                 => none

  // A miss is the shorter turn, across 0 too, and only counts straight after a full run.
  [2, 58, 118, 176]                 => some((58, some(6)))
  [10, 70, 130, 100]                => none
  [10, 70, 130, 100, 160, 40]       => some((100, none))
  [10, 70, 130, ragged, 0, 60, 120] => some((0, none))
}

test "the spokes go by the run's first line, and not by the clean_lines that fill them" {
  spokes = star_of(:eight, [20, 170, 39]).spokes
  expect spokes.map(spoke => (Int(spoke.line), spoke.is_filled))
    == [(170, true), (35, true), (80, false), (125, false)]
}

test "a closed star keeps its spokes, through a scribble and another star" {
  closing: List<Int> = [10, 70, 130, 10]
  expect star_of(:six, closing + [ragged, 33, 40, 100, 160, 40]) == star_of(:six, closing)
}

// README.md's rules, an arm at a time. Each run that's still going is its first line, and the
// numbers of the spokes that it has filled. This returns the spokes' lines, with the filled ones.
fn plain_star(points: Int, clean_lines: [Heading?]) -> (List<(Int, Bool)>, Bool) {
  var runs = List<(Int, List<Int>)>()
  for arm in clean_lines {
    line = arm else {
      runs.clear()
      continue
    }

    var going = List<(Int, List<Int>)>()
    for (first, filled) in runs {
      for spoke in 0..points / 2 {
        gap = (line - (first + spoke * 360 / points) % 180).abs()
        if 5 < gap < 175 { continue }
        if filled.size == points / 2 and spoke == 0 {
          return (plain_spokes(points, first, filled), true)
        }

        if not filled.has(spoke) { going.push((first, filled + [spoke])) }
      }
    }

    going.push((line, [0]))
    runs = going
  }

  (first, filled) = runs.max_by(((_, spokes)) => spokes.size) else return ([], false)
  (plain_spokes(points, first, filled), false)
}

fn plain_spokes(points: Int, first: Int, filled: [Int]) -> List<(Int, Bool)> {
  List.filled_by(points / 2, spoke => ((first + spoke * 360 / points) % 180, filled.has(spoke)))
}

// Lines at random hardly ever make a run, so these mostly step by a spoke, give or take a little.
test "the star agrees with a plain model, after every arm" (seed: u32) {
  request = each(Request.all)
  var rng = random.new(seed), clean_lines = List<Heading?>(), line = rng.below(180)
  for _ in 0..30 {
    spokes = if rng.below(6) == 0 { rng.below(6) } else { 1 }
    line = (line + spokes * 360 / request.points + rng.below(9) - 4).floor_mod(180)
    clean_lines.push(if rng.below(12) == 0 { none } else { Heading(line) })
    star = request.star(clean_lines)
    expect (star.spokes.map(spoke => (Int(spoke.line), spoke.is_filled)), star.is_closed)
      == plain_star(request.points, clean_lines)

    // The hint shows just when one more arm, on the first line, would close an open star.
    would_close = plain_star(request.points, clean_lines + [star.spokes.first()?.line]).1
    hint = request.closing_hint(clean_lines)
    expect (hint is not none) == (would_close and not star.is_closed)

    // The line that it names is the first of the spokes that are drawn.
    if hint is some(shown) { expect shown.line == star.spokes[0].line }
  }
}
