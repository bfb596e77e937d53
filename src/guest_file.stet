// Reads a file of guest keepers, as README.md describes it.
import ./comb { Touch }
import ./guests { Condition, Coordinate, Guest, Habit, Line, Move, Moves, Name, Place, Rule }
import ./keepers { Resident }

const most_guests = 8

pub data Mistake { line: Int, problem: Text }

// A line that says something, cut at its first colon.
data Entry { line: Int, words: List<Str>, after_colon: Str? }

fn Entry.mistake(self, problem: Str) -> Mistake { Mistake { line: @line, problem } }

fn Entry.is_keeper(self) -> Bool { @words.first() == "keeper" }

// Fails with the file's first mistake.
pub fn parse(file: Str) -> List<Guest> {
  claim if succeeds {
    1 <= result.size <= 8 and every i, guest in result { guest.number == i }
  }

  entries = entries_of(file)
  var found = List<Guest>(), start = 0
  while entries.get(start) is some(heading) {
    if not heading.is_keeper() { fail heading.mistake("expected `keeper NAME: HABIT`") }
    if found.size == most_guests {
      fail heading.mistake("there can be at most {most_guests} guests")
    }

    below = entries[start + 1..]
    rule_count = below.find_where(entry => entry.is_keeper()) else below.size
    name = name_in(heading, found)
    habit = habit_in(heading)
    (rules, always) =
      rules_in(below[..rule_count]) else fail heading.mistake("{name} needs a last rule, `always`")

    found.push(Guest { number: u8(found.size), name, habit, rules, always })
    start += 1 + rule_count
  }

  if found.is_empty() { fail Mistake { line: 1, problem: "the file has no guests" } }
  found
}

fn entries_of(file: Str) -> List<Entry> {
  var entries = List<Entry>()
  for index, line in file.lines() {
    if line.trim().is_empty() or line.trim().starts_with("#") { continue }
    (before_colon, after_colon) = line.cut(':')
    entries.push(Entry { line: index + 1, words: before_colon.words().list(), after_colon })
  }

  entries
}

fn name_in(heading: Entry, earlier: [Guest]) -> Name {
  if heading.after_colon is none { fail heading.mistake("expected `keeper NAME: HABIT`") }
  name = Name.of(heading.words[1..].join(" "))
    else fail heading.mistake("a name has to be 1 to {guests.longest_name} English letters")

  if resident_named(name) is not none
      or earlier.any(guest => guest.name.equals_no_case_ascii(name)) {
    fail heading.mistake("the name {name} is taken by another keeper")
  }

  name
}

fn resident_named(name: Str) -> Resident? {
  Resident.all.first_where(resident => resident.title.equals_no_case_ascii(name))
}

fn habit_in(heading: Entry) -> Habit {
  text = (heading.after_colon else panic("the name ended at a colon")).trim()
  if not guests.can_be_shown(text) {
    fail heading.mistake("a habit can't have a control character, U+FFFE or U+FFFF")
  }

  Habit.of(text)
    else fail heading.mistake("a habit has to be 1 to {guests.longest_habit} characters")
}

// One guest's rules, and the moves of their `always`. It's none if nothing could be that last rule,
// which is a mistake on an earlier line than any of these.
fn rules_in(entries: [Entry]) -> (List<Rule>, Moves)? {
  conditions = entries.map(entry => conditions_in(entry))
  last = try conditions.find_where(each => each is none)

  var rules = List<Rule>()
  for i, entry in entries[..last] {
    words = conditions[i] else panic("it comes before the first that's none")
    rules.push(Rule { conditions: words, moves: moves_in(entry) })
  }

  always = always_in(entries[last])
  if entries.get(last + 1) is some(extra) {
    fail extra.mistake(
      "`always` has to be a guest's last rule, so only `keeper NAME: HABIT` can follow it"
    )
  }

  (rules, always)
}

fn conditions_in(rule: Entry) -> List<Condition>? {
  if rule.words.is_empty() or rule.after_colon is none or rule.words.has("always") { return none }
  read_words(rule) catch _ { return none }
}

// Fails at the first word that can't be read. `always` can be, but sets no condition.
fn read_words(rule: Entry) -> List<Condition> {
  var conditions = List<Condition>(), at = 0
  while rule.words.get(at) is some(word) {
    match word {
      "smooth" => conditions.push(:smooth)
      "tufted" => conditions.push(:tufted)
      "ahead" => conditions.push(:ahead)
      "behind" => conditions.push(:behind)
      "against" => {
        at += 1
        conditions.push(:against(rival(rule.words.get(at), rule)))
      }
      "always" => {}
      else => fail rule.mistake("`{word}` isn't smooth, tufted, ahead, behind, against or always")
    }

    at += 1
  }

  conditions
}

fn rival(next_word: Str?, rule: Entry) -> Resident {
  name = next_word else fail rule.mistake("`against` needs the name of one of the seven")
  resident_named(name) else fail rule.mistake("`against` takes one of the seven, and not `{name}`")
}

// A rule that has no conditions has to be `always`, alone.
fn always_in(rule: Entry) -> Moves {
  if rule.words.is_empty() or rule.after_colon is none {
    fail rule.mistake("expected a rule, as in `always: like sage`")
  }

  _ = read_words(rule)
  if rule.words.size > 1 { fail rule.mistake("`always` has to stand alone") }
  moves_in(rule)
}

fn moves_in(rule: Entry) -> Moves {
  listed = rule.after_colon else panic("a rule has a colon")
  var moves = List<Move>()
  for move in listed.split(',') { moves.push(move_in(move.words().list(), rule)) }
  moves
}

fn move_in(words: [Str], rule: Entry) -> Move {
  if words is ["like", name] {
    return :like(
      resident_named(name) else fail rule.mistake("`like` takes one of the seven, and not `{name}`")
    )
  }

  is_at_tuft = words.last_items(2) is ["at", "tuft"]
  ends = if is_at_tuft { words[..words.size - 2] } else { words }
  if ends is [how, x1, y1, "to", x2, y2] and Touch.from_name(how) is some(touch) {
    from = Place { x: coordinate(x1, rule), y: coordinate(y1, rule) }
    to = Place { x: coordinate(x2, rule), y: coordinate(y2, rule) }
    return :straight(Line { touch, from, to, is_at_tuft })
  }

  found = if words.is_empty() { "a move is missing" } else { "`{words.join(" ")}` isn't a move" }
  fail rule.mistake(
    "{found}: write `firm X Y to X Y` or `light X Y to X Y`, with or without `at tuft`, or `like NAME`"
  )
}

fn coordinate(word: Str, rule: Entry) -> Coordinate {
  if word.to_int() is some(number) and Coordinate.of(number) is some(within) { return within }
  fail rule.mistake("`{word}` isn't a whole number from -100 to 100")
}
