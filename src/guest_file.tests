const nora = """
  # Blank lines, and lines that start with #, are skipped.
  keeper Nora: mows, unless she's winning
    tufted behind: firm -40 0 to 40 0 at tuft
    ahead: like echo
    always: firm -60 30 to 60 30, light 60 -30 to -60 -30
  """

fn straight(touch: Touch, ends: [Coordinate; 4], is_at_tuft: Bool = false) -> Move {
  (from, to) = (Place { x: ends[0], y: ends[1] }, Place { x: ends[2], y: ends[3] })
  :straight(Line { touch, from, to, is_at_tuft })
}

test "a guest's name, habit, rules and moves are read" {
  [guest] = parse(nora) else panic("there's one guest")
  expect guest == Guest {
    number: 0,
    name: "Nora",
    habit: "mows, unless she's winning",
    rules: [
      Rule { conditions: [:tufted, :behind], moves: [straight(:firm, [-40, 0, 40, 0], true)] },
      Rule { conditions: [:ahead], moves: [:like(:echo)] },
    ],
    always: [straight(:firm, [-60, 30, 60, 30]), straight(:light, [60, -30, -60, -30])],
  }
}

test "indents, spaces, line endings and the case of a name after `like` don't matter" {
  loose = "\u{feff}\r\n \t\r\n  keeper \t Nora  :  mows, unless she's winning \r\n"
    + "tufted   behind :firm  -40 0  to 40 0 at  tuft\r\n   # a comment: here\r\n"
    + "\tahead:like ECHO \r\nalways : firm -60 30 to 60 30 ,light 60 -30 to -60 -30"
  expect parse(loose) == parse(nora)
}

test "`against` goes anywhere among the words, and takes a name in any case" {
  (words, conditions): (Str, List<Condition>) = each(
    ("against echo", [:against(:echo)]),
    ("behind against SAGE", [:behind, :against(:sage)]),
    ("against \t Sage smooth ", [:against(:sage), :smooth]),
    ("against chase ahead against mary", [:against(:chase), :ahead, :against(:mary)]),
  )

  expect parse("keeper Bo: is fine\n{words}: like wisp\nalways: like sage")[0].rules
    == [Rule { conditions, moves: [:like(:wisp)] }]
}

test "a habit is kept as written, and is measured in characters" {
  habit = each("x", "a:  b, #1 <&>", "é".repeat(45), "🙂".repeat(45))
  expect parse("keeper Abcdefghij: {habit}\nalways: like sage")[0].habit == habit
}

fn guests_named(names: Str) -> Text {
  names.words().map(name => "keeper {name}: is here\nalways: like sage\n").join("")
}

test "eight guests are numbered in the file's order, and may be named for the file's words" {
  names = "h G keeper always like tuft B a"
  found = parse(guests_named(names))
  expect found.map(guest => guest.name).join(" ") == names
  expect found.map(guest => guest.number) == [0, 1, 2, 3, 4, 5, 6, 7]
}

fn written(moves: [Move]) -> Text {
  moves
    .map(move => match move {
      :like(resident) => "like {resident}"
      :straight(Line { touch, from, to, is_at_tuft }) =>
        "{touch} {from.x} {from.y} to {to.x} {to.y}{if is_at_tuft { " at tuft" } else { "" }}"
    })
    .join(", ")
}

fn spelled(word: Condition) -> Text {
  if word is :against(rival) { "against {rival}" } else { "{word}" }
}

test "any rules read back as they were written" (drawn: List<Rule>, always: Moves) {
  rules = drawn.filter(rule => not rule.conditions.is_empty())
  var file = "keeper Ann: is fine\n"
  for rule in rules {
    file.add("{rule.conditions.map(word => spelled(word)).join(" ")}: {written(rule.moves)}\n")
  }

  expect parse("{file}always: {written(always)}")
    == [Guest { number: 0, name: "Ann", habit: "is fine", rules, always }]
}

fn refusal(file: Str) -> Text {
  _ = parse(file) catch e { return "{e.line}: {e.problem}" }
  "accepted"
}

test "a faulty keeper's line is refused" {
  (line, problem) = each(
    ("keeper Bo", "expected `keeper NAME: HABIT`"),
    (
      "keeper {each("", "Abcdefghijk", "R2", "Zoë", "Bo Peep")}: is fine",
      "a name has to be 1 to 10 English letters",
    ),
    ("keeper sAGE: is fine", "the name sAGE is taken by another keeper"),
    ("keeper ANN: is fine", "the name ANN is taken by another keeper"),
    ("keeper Bo: {each("", "é".repeat(46))} ", "a habit has to be 1 to 45 characters"),
    (
      "keeper Bo: a{each("\t", "\r", "\u{0}", "\u{7f}", "\u{85}", "\u{ffff}")}b",
      "a habit can't have a control character, U+FFFE or U+FFFF",
    ),
  )

  expect refusal("{guests_named("Ann")}{line}\nalways: like nobody") == "3: {problem}"
}

test "any other line where a guest could begin is told how one does" (rest: Text) {
  start =
    each("Keeper Bo:", "KEEPER", "keeperBo", "keepr Bo: ", "Bo", "ahead:", "always: like wisp", ":")
  (before, line) =
    each(("", 1), (guests_named("Ann"), 3), ("{guests_named("Ann Cy")}\n# Next:\n", 7))
  problem = refusal("{before}{start}{rest}\nalways: like sage")
  expect problem.starts_with("{line}: ") and problem.contains("`keeper NAME: HABIT`")
}

// What's wrong with a rule that stands before a good last one.
fn fault_in(rule: Str) -> Text { refusal("keeper Bo: is fine\n\n{rule}\nalways: like sage") }

test fault_in {
  "smooth smooth tufted: like wisp"           => "accepted"
  "ahead: light -100 100 to 100 -100"         => "accepted"
  "ahead like sage"                           => "3: expected a rule, as in `always: like sage`"
  "ahead"                                     => "3: expected a rule, as in `always: like sage`"
  ": like sage"                               => "3: expected a rule, as in `always: like sage`"
  "Ahead: like sage"                          => "3: `Ahead` isn't smooth, tufted, ahead, behind, against or always"
  "ahead always: like sage"                   => "3: `always` has to stand alone"
  "always always: like sage"                  => "3: `always` has to stand alone"
  "always soon: like sage"                    => "3: `soon` isn't smooth, tufted, ahead, behind, against or always"
  "ahead: like Bo"                            => "3: `like` takes one of the seven, and not `Bo`"
  "ahead: firm 0 0 to 101 0"                  => "3: `101` isn't a whole number from -100 to 100"
  "ahead: firm 0 -101 to 0 0"                 => "3: `-101` isn't a whole number from -100 to 100"
  "ahead: firm 0.5 0 to 0 0"                  => "3: `0.5` isn't a whole number from -100 to 100"
  "ahead: firm 0 0 to 0 18446744073709551616" => "3: `18446744073709551616` isn't a whole number from -100 to 100"
  "always: like echo"                         => "4: `always` has to be a guest's last rule, so only `keeper NAME: HABIT` can follow it"
}

test "`against` needs one of the seven, and can't go with `always`" {
  stranger = each("Bo", "smooth", "always", "against", "sage,")
  (words, problem) = each(
    (each("against", "tufted against"), "`against` needs the name of one of the seven"),
    ("against {stranger} echo", "`against` takes one of the seven, and not `{stranger}`"),
    (each("always against sage", "against sage always"), "`always` has to stand alone"),
    ("against sage echo", "`echo` isn't smooth, tufted, ahead, behind, against or always"),
    ("Against sage", "`Against` isn't smooth, tufted, ahead, behind, against or always"),
  )

  expect fault_in("{words}: like wisp") == "3: {problem}"
}

test "a move has to be whole, with nothing after it" {
  move = each(
    "hard 0 0 to 1 1",
    "firm 0 0 1 1",
    "firm 0 0 to 1",
    "firm 0 0 to 1 1 at",
    "firm 0 0 to 1 1 # why",
    "like",
    "like sage at tuft",
    "at tuft",
  )
  expect fault_in("ahead: like echo, {move}").starts_with("3: `{move}` isn't a move: write ")
}

test "no move can be left out" {
  moves = each("", "like echo,", ", like echo", "like echo,, like mary")
  expect fault_in("ahead: {moves}").starts_with("3: a move is missing: write ")
}

test refusal {
  ""                                        => "1: the file has no guests"
  "\n# Nobody yet.\n\n"                     => "1: the file has no guests"
  "\nalways: like sage\n{guests_named("Ann")}" => "2: expected `keeper NAME: HABIT`"
  guests_named("a b c d e f g h i")         => "17: there can be at most 8 guests"
  "\nkeeper Bo: has no rules"               => "2: Bo needs a last rule, `always`"
  "keeper Bo: x\nahead: like echo\nkeeper 9: x" => "1: Bo needs a last rule, `always`"
  "keeper Bo: x\nahead: like nobody"        => "1: Bo needs a last rule, `always`"
  "keeper Bo: x\nagainst sage: like nobody" => "1: Bo needs a last rule, `always`"
  "keeper Bo: x\nagainst Al: like echo"     => "2: `against` takes one of the seven, and not `Al`"
  "keeper Bo: x\nalways: like Al\nahead: like echo" => "2: `like` takes one of the seven, and not `Al`"
  "keeper Bo: x\nalwys: like echo"          => "2: `alwys` isn't smooth, tufted, ahead, behind, against or always"
  "keeper Bo: x\nahead: like Al\nalwys: like echo" => "2: `like` takes one of the seven, and not `Al`"
}
