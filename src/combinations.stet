// Combines declared conventions, as far as the editor's `combine` lines allow.
import ./cells { Cell, Term, is_counted, terms_of }
import ./counting { Convention, HintReading, Puzzle }
import ./declarations { Declared, joiner }
import ./encodings { Letter }
import ./rules { Rules }

// A combination is given by its members' places among the declared conventions, in rising order.
pub type Members = List<Size>

// Returns the combinations to try for this puzzle, in the order of the report.
pub fn to_try(rules: Rules, puzzle: Puzzle) -> List<Members> {
  if rules.combinable.is_empty() { return [] }

  // A line of twelve allows 4,083 combinations. But a convention that touches no term would be idle
  // in any of them, so it's left out before they're listed.
  terms = terms_of(puzzle)
  touching = List
    .filled_by(rules.declared.size, member => Size(member))
    .filter(member => terms.any(term => touches(rules, member, term)))
  allowed_among(rules, touching)
    .filter(members => not has_clash(rules, members) and not has_idle(rules, members, terms))
    .sorted_by(members => (members.size, members[..]))
}

// Returns each combination of these conventions that some line allows, once.
fn allowed_among(rules: Rules, conventions: [Size]) -> List<Members> {
  var allowed = Set<Members>()
  for names in rules.combinable {
    named = conventions.filter(member => names.has(rules.declared[member].name))
    for members in subsets(named) {
      if members.size >= 2 { _ = allowed.add(members) }
    }
  }

  allowed.keys()
}

fn subsets(members: [Size]) -> List<Members> {
  last = members.last() else return [[]]
  without = subsets(members[..members.size - 1])
  without + without.map(subset => subset + [last])
}

// Returns each of these combinations that yields the year. There may be thousands, so only those
// are kept.
pub fn matching(rules: Rules, combinations: [Members], puzzle: Puzzle) -> List<Convention> {
  var matches = List<Convention>()
  for members in combinations {
    convention = combine(rules, members)
    if convention.total(puzzle) == Int(puzzle.year) { matches.push(convention) }
  }

  matches
}

// Returns the one convention that has all of the members' lines. They mustn't clash.
pub fn combine(rules: Rules, members: [Size]) -> Convention {
  var values = copy rules.table_values
  for member in members {
    for letter, value in rules.declared[member].variants { values[letter] = value }
  }

  name = members.map(member => rules.declared[member].name).join(joiner)
  Convention { name, values, hints: reading_in(rules, members) }
}

fn reading_in(rules: Rules, members: [Size]) -> HintReading {
  for member in members {
    if rules.declared[member].hints is some(reading) { return reading }
  }

  :whole
}

fn has_clash(rules: Rules, members: [Size]) -> Bool {
  members.any(one => {
    members.any(other => one < other and clash(rules.declared[one], rules.declared[other]))
  })
}

// Only written lines clash, so this doesn't look at the table or at the default for hints.
fn clash(one: Declared, other: Declared) -> Bool {
  if one.hints is some(reading) and other.hints is some(others) and reading != others {
    return true
  }

  one.variants.any(
    (letter, value) => other.variants.get(letter) is some(others) and value != others
  )
}

// Returns true if a convention's lines could change this term's cell, in some combination.
fn touches(rules: Rules, member: Size, term: Term) -> Bool {
  declared = rules.declared[member]
  if declared.hints is some(reading) and not is_counted(term.place, reading) { return true }
  term.item is :letter(letter)
    and declared.variants.get(letter) is some(value)
    and rules.table_values.get(letter) != value
}

fn has_idle(rules: Rules, members: [Size], terms: [Term]) -> Bool {
  members.any(member => {
    others = members.filter(other => other != member)
    terms.all(term => {
      not touches(rules, member, term)
        or cell_in(rules, members, term) == cell_in(rules, others, term)
    })
  })
}

// Returns a cell of the combination's column, without the cost of building all of its values.
fn cell_in(rules: Rules, members: [Size], term: Term) -> Cell {
  value: u32? = match term.item {
    :number(number) => number
    :letter(letter) => value_in(rules, members, letter)
  }

  term.cell(value, reading_in(rules, members))
}

fn value_in(rules: Rules, members: [Size], letter: Letter) -> u32? {
  for member in members {
    if rules.declared[member].variants.get(letter) is some(value) { return value }
  }

  rules.table_values.get(letter)
}
