import random
import ./globe { Half }
import ./keepers { Keeper }
import ./lineups { as_keeper, guest, twin_of, versus }
import ./matches { Match, Sides }
import ./stand_ins { view_of }

// Which of some rules is followed. Each is like another resident, to tell them apart.
fn followed(is_smooth: Bool, lead: Int) -> Move {
  rules: List<Rule> = [
    Rule { conditions: [:smooth, :tufted], moves: [:like(:sage)] },
    Rule { conditions: [:tufted, :behind], moves: [:like(:chase)] },
    Rule { conditions: [:ahead], moves: [:like(:echo)] },
    Rule { conditions: [:smooth], moves: [:like(:wisp)] },
  ]

  tuft = vec2(if is_smooth { 1.1 } else { 0.9 }, 0.0)
  guest([:like(:mary)], rules).next_move(view_of(:east, [tuft], lead))
}

test followed {
  false, -5 => :like(:chase)
  false, 0  => :like(:mary)
  false, 5  => :like(:echo)
  true, -5  => :like(:wisp)
  true, 0   => :like(:wisp)
  true, 5   => :like(:echo)
}

fn line(from: (Coordinate, Coordinate), to: (Coordinate, Coordinate), is_at_tuft: Bool) -> Line {
  Line {
    touch: :firm,
    from: Place { x: from.0, y: from.1 },
    to: Place { x: to.0, y: to.1 },
    is_at_tuft,
  }
}

fn steps(drawn: Line, view: View) -> Text {
  drawn.stroke(view).path
    .map(step => "{(step.x * 100.0).round()} {(step.y * 100.0).round()}")
    .join(", ")
}

test "a line has four equal legs, from the middle or from the nearest tuft" (half: Half) {
  view = view_of(half, [vec2(0.0, -0.8), vec2(0.2, 0.3)])
  expect steps(line((-40, 1), (40, 21), false), view) == "-40 1, -20 6, 0 11, 20 16, 40 21"
  expect steps(line((-40, 1), (40, 21), true), view) == "-20 31, 0 36, 20 41, 40 46, 60 51"
}

test "a tuft over the border is measured from, and then each step is pulled in" (half: Half) {
  view = view_of(half, [vec2(0.0, 1.6), vec2(1.2, 0.0)])
  expect steps(line((-80, 0), (0, 0), true), view) == "40 0, 60 0, 80 0, 97 0, 97 0"
}

// README.md's rules, with none of the program's helpers. A step is in hundredths of the map.
fn called_for(who: Guest, played: Match, turn: Int) -> (Touch, List<(F64, F64)>)? {
  (mine, inward) = if turn % 2 == 0 { (Half.west, -1.0) } else { (Half.east, 1.0) }
  var my_time = 0, their_time = 0
  for frame in played.frames[1..4 * turn + 1] {
    if frame.cowlicks.all(found => found.half != mine) { my_time += 5 }
    if frame.cowlicks.all(found => found.half == mine) { their_time += 5 }
  }

  tufts = played.frames[4 * turn].cowlicks
  var truths: List<Condition> = [
    if tufts.any(found => found.half == mine) { :tufted } else { :smooth },
  ]
  if my_time > their_time { truths.push(:ahead) }
  if my_time < their_time { truths.push(:behind) }
  them = if turn % 2 == 0 { played.sides.east } else { played.sides.west }
  if them is :resident(name) { truths.push(:against(name)) }

  var moves = copy who.always
  for rule in reverse who.rules {
    if rule.conditions.all(word => truths.has(word)) { moves = rule.moves }
  }

  :straight(move) = moves[turn / 2 % moves.size] else return none
  tuft = tufts.max_by(found => found.at.y * inward) else panic("there's a cowlick")
  origin = mine.to_map(tuft.at) * if move.is_at_tuft { 100.0 } else { 0.0 }
  path = List.filled_by(5, i => {
    x = origin.x + F64(move.from.x * (4 - i) + move.to.x * i) / 4.0
    y = origin.y + F64(move.from.y * (4 - i) + move.to.y * i) / 4.0
    scale = min(97.0 / (x * x + y * y).sqrt(), 1.0)
    (x * scale, y * scale)
  })

  (move.touch, path)
}

// Has a rule for each way that a match can stand, and a different number of lines in each.
fn planner(seed: Int) -> Guest {
  var rng = random.new(seed), rules = List<Rule>()
  words: List<List<Condition>> = [
    [:against(:chase), :against(:mary)],
    [:behind, :against(:esther)],
    [:against(:mary), :smooth],
    [:against(:chase)],
    [:ahead, :smooth],
    [:tufted, :behind],
    [:behind],
    [:ahead],
    [:smooth],
  ]
  for i, conditions in words {
    rules.push(Rule { conditions, moves: lines(i + 1, edit rng) })
  }

  guest(lines(11, edit rng), rules)
}

fn lines(count: Int, edit rng: Rng) -> Moves {
  List.filled_by(count, _ => {
    ends = List.filled_by(2, _ => Place { x: rng.below(201) - 100, y: rng.below(201) - 100 })
    touch: Touch = if rng.chance(0.8) { :firm } else { :light }
    Move.straight(Line { touch, from: ends[0], to: ends[1], is_at_tuft: rng.chance(0.5) })
  })
}

fn expect_as_called_for(who: Guest, played: Match, turn: Int) {
  stroke = played.strokes[turn]
  (touch, path) = called_for(who, played, turn) else panic("they only have lines")
  expect stroke.touch == touch
  for i, (x, y) in path {
    expect (stroke.path[i] * 100.0 - vec2(x, y)).length() < 1e-9
    half = Half.all[turn % 2]
    expect globe.half_at(half.to_globe(stroke.path[i])) == half
  }
}

test "two guests make just the strokes that their rules call for, on their own halves" {
  seed = each(1..=6)
  players = [planner(seed), planner(-seed)]
  played = matches.play(Sides { west: as_keeper(players[0]), east: as_keeper(players[1]) }, seed)
  for turn in 0..played.strokes.size { expect_as_called_for(players[turn % 2], played, turn) }
}

test "a guest makes the strokes that are called for against each of the seven, from either side" {
  rival = each(Resident.all)
  who = planner(Int(rival))
  (me, them) = (as_keeper(who), Keeper.resident(rival))
  (first, sides) = each((0, Sides { west: me, east: them }), (1, Sides { west: them, east: me }))
  played = matches.play(sides, 2)
  for turn in first..played.strokes.size by 2 { expect_as_called_for(who, played, turn) }
}

test "a guest who's always like a resident plays that resident's very match, from either side" {
  resident = each(Resident.all)
  twin = twin_of(resident)
  (real, sides) = each(
    (versus(resident, :chase), Sides { west: twin, east: :resident(:chase) }),
    (versus(:chase, resident), Sides { west: :resident(:chase), east: twin }),
  )

  (expected, played) = (matches.play(real, 3), matches.play(sides, 3))
  expect played.strokes == expected.strokes and played.frames == expected.frames
}

test "a twin plays the resident's very match, even if the opponent has a plan for that resident" {
  resident = each(Resident.all)
  (real, twin) = (Keeper.resident(resident), twin_of(resident))
  plan = Rule { conditions: [:against(resident)], moves: [:like(:doodle)] }
  rival = as_keeper(guest([:like(:esther)], [plan]))
  (with_real, with_twin) = each(
    (Sides { west: real, east: rival }, Sides { west: twin, east: rival }),
    (Sides { west: rival, east: real }, Sides { west: rival, east: twin }),
  )

  (expected, played) = (matches.play(with_real, 3), matches.play(with_twin, 3))
  expect played.strokes == expected.strokes and played.frames == expected.frames
}
