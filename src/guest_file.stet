// Reads a file of guest keepers, as README.md describes it.
import ./comb { Touch }
import ./guests { Condition, Coordinate, Guest, Habit, Line, Move, Moves, Name, Place, Rule }
import ./keepers { Resident }

const most_guests = 8

pub data Mistake { line: Int, problem: Text }

// A line that says something, cut at its first colon.
data Entry { line: Int, words: List<Str>, after_colon: Str? }

fn Entry.mistake(self, problem: Str) -> Mistake { Mistake { line: @line, problem } }

fn Entry.is_keeper(self) -> Bool { @words.first() == "keeper" }

// A rule whose words have been read, and whose moves haven't yet.
data Draft { entry: read Entry, conditions: List<Condition>, moves: Str }

// A guest's rules, as far as the first that is `always` or may have been meant to be.
data Outline { conditional: List<Draft>, last: LastRule }
type LastRule = always(Draft) | unreadable(Mistake)

// Fails with the file's first mistake.
pub fn parse(file: Str) -> List<Guest> {
  claim if succeeds {
    1 <= result.size <= 8 and every i, guest in result { guest.number == i }
  }

  entries = entries_of(file)
  var found = List<Guest>(), start = 0
  while entries.get(start) is some(heading) {
    if not heading.is_keeper() { fail heading.mistake("expected `keeper NAME: HABIT`") }
    if found.size == most_guests {
      fail heading.mistake("there can be at most {most_guests} guests")
    }

    below = entries[start + 1..]
    rule_count = below.find_where(entry => entry.is_keeper()) else below.size
    found.push(guest_in(heading, below[..rule_count], found))
    start += 1 + rule_count
  }

  if found.is_empty() { fail Mistake { line: 1, problem: "the file has no guests" } }
  found
}

fn entries_of(file: Str) -> List<Entry> {
  var entries = List<Entry>()
  for index, line in file.lines() {
    if line.trim().is_empty() or line.trim().starts_with("#") { continue }
    (before_colon, after_colon) = line.cut(':')
    entries.push(Entry { line: index + 1, words: before_colon.words().list(), after_colon })
  }

  entries
}

// Mistakes are looked for in the order of the lines that they're reported at. A missing `always` is
// reported at the keeper's line, so the rules are outlined before any of their moves is read.
fn guest_in(heading: Entry, below: [Entry], earlier: [Guest]) -> Guest {
  require earlier.size < most_guests

  claim if succeeds { result.number == earlier.size }

  after_name = heading.after_colon else fail heading.mistake("expected `keeper NAME: HABIT`")
  name = name_in(heading, earlier)
  habit = habit_in(after_name.trim(), heading)
  outline = outline_of(below) else fail heading.mistake("{name} needs a last rule, `always`")
  rules =
    outline.conditional.map(rule => Rule { conditions: rule.conditions, moves: moves_in(rule) })
  always = match outline.last {
    :always(rule) => moves_in(rule)
    :unreadable(mistake) => fail mistake
  }

  if below.get(rules.size + 1) is some(extra) {
    fail extra.mistake(
      "`always` has to be a guest's last rule, so only `keeper NAME: HABIT` can follow it"
    )
  }

  Guest { number: u8(earlier.size), name, habit, rules, always }
}

fn name_in(heading: Entry, earlier: [Guest]) -> Name {
  name = Name.of(heading.words[1..].join(" "))
    else fail heading.mistake("a name has to be 1 to {guests.longest_name} English letters")

  if resident_named(name) is not none
      or earlier.any(guest => guest.name.equals_no_case_ascii(name)) {
    fail heading.mistake("the name {name} is taken by another keeper")
  }

  name
}

fn resident_named(name: Str) -> Resident? {
  Resident.all.first_where(resident => resident.title.equals_no_case_ascii(name))
}

fn habit_in(text: Str, heading: Entry) -> Habit {
  if not guests.can_be_shown(text) {
    fail heading.mistake("a habit can't have a control character, U+FFFE or U+FFFF")
  }

  Habit.of(text)
    else fail heading.mistake("a habit has to be 1 to {guests.longest_habit} characters")
}

// It's none if every rule has conditions, so that `always` is surely missing. A rule whose words
// can't be read, such as `alwys`, may be the one that was meant, and so it's blamed instead.
fn outline_of(entries: [Entry]) -> Outline? {
  var conditional = List<Draft>()
  for entry in entries {
    rule = draft_of(entry) catch mistake {
      return Outline { conditional, last: :unreadable(mistake) }
    }

    if rule.conditions.is_empty() { return Outline { conditional, last: :always(rule) } }
    conditional.push(rule)
  }

  none
}

// Only `always` gives a draft that has no conditions.
fn draft_of(entry: Entry) -> Draft {
  if entry.after_colon is some(moves) and not entry.words.is_empty() {
    return Draft { entry, conditions: conditions_in(entry), moves }
  }

  fail entry.mistake("expected a rule, as in `always: like sage`")
}

// A word that can't be read is reported before an `always` that isn't alone.
fn conditions_in(rule: Entry) -> List<Condition> {
  var conditions = List<Condition>(), at = 0
  while rule.words.get(at) is some(word) {
    match word {
      "smooth" => conditions.push(:smooth)
      "tufted" => conditions.push(:tufted)
      "ahead" => conditions.push(:ahead)
      "behind" => conditions.push(:behind)
      "against" => {
        at += 1
        conditions.push(:against(rival(rule.words.get(at), rule)))
      }
      "always" => {}
      else => fail rule.mistake("`{word}` isn't smooth, tufted, ahead, behind, against or always")
    }

    at += 1
  }

  if rule.words.size > 1 and rule.words.has("always") {
    fail rule.mistake("`always` has to stand alone")
  }

  conditions
}

fn rival(next_word: Str?, rule: Entry) -> Resident {
  name = next_word else fail rule.mistake("`against` needs the name of one of the seven")
  resident_named(name) else fail rule.mistake("`against` takes one of the seven, and not `{name}`")
}

fn moves_in(rule: Draft) -> Moves {
  rule.moves.split(',').map(move => move_in(move.words().list(), rule.entry))
}

fn move_in(words: [Str], rule: Entry) -> Move {
  if words is ["like", name] {
    return :like(
      resident_named(name) else fail rule.mistake("`like` takes one of the seven, and not `{name}`")
    )
  }

  is_at_tuft = words.last_items(2) is ["at", "tuft"]
  ends = if is_at_tuft { words[..words.size - 2] } else { words }
  if ends is [how, x1, y1, "to", x2, y2] and Touch.from_name(how) is some(touch) {
    from = Place { x: coordinate(x1, rule), y: coordinate(y1, rule) }
    to = Place { x: coordinate(x2, rule), y: coordinate(y2, rule) }
    return :straight(Line { touch, from, to, is_at_tuft })
  }

  found = if words.is_empty() { "a move is missing" } else { "`{words.join(" ")}` isn't a move" }
  fail rule.mistake(
    "{found}: write `firm X Y to X Y` or `light X Y to X Y`, with or without `at tuft`, or `like NAME`"
  )
}

fn coordinate(word: Str, rule: Entry) -> Coordinate {
  if word.to_int() is some(number) and Coordinate.of(number) is some(within) { return within }
  fail rule.mistake("`{word}` isn't a whole number from -100 to 100")
}
