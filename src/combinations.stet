// Combines declared conventions, as far as the editor's `combine` lines allow.
part mixing

import ./cells { Cell, Term, is_counted, terms_of }
import ./counting { Convention, Definition, HintReading, Puzzle, Values, over_table, yields_year }
import ./declarations { joiner }
import ./encodings { Letter }
import ./rules { Rules }

// A combination is given by its members' places among the declared conventions, in rising order.
pub type Members = List<Size>

// Returns the combinations to try for this puzzle, in the order of the report.
pub fn to_try(rules: Rules, puzzle: Puzzle) -> List<Members> {
  claim every members in result { is_tried(rules, members, puzzle) }
  claim every members: Members {
    if is_tried(rules, members, puzzle) { result.has(members) }
  }

  claim every members in result { result.count(other => other == members) == 1 }
  claim if rules.combinable.size == 0 { result.size == 0 }

  if rules.combinable.is_empty() { return [] }

  // A line of twelve allows 4,083 combinations. But a convention that touches no term would be idle
  // in any of them, so it's left out before they're listed.
  terms = terms_of(puzzle)
  candidates = allowed_among(rules, touching(rules, terms))
  prove every members: Members {
    if is_tried(rules, members, puzzle) { candidates.has(members) }
  } by {
    only_touching_are_tried(rules, members, puzzle)
  }

  candidates
    .filter(members => not has_clash(rules, members) and not has_idle(rules, members, terms))
    .sorted_by(members => (members.size, members[..]))
}

fn touching(rules: Rules, terms: [Term]) -> List<Size> {
  claim is_rising(result)
  claim every member: Size {
    result.has(member)
      == (member < rules.conventions.size
        and any term in terms { could_change(rules, member, term) })
  }

  var members = List<Size>()
  for member in 0..rules.conventions.size {
    if terms.any(term => touches(rules, member, term)) { members.push(member) }
  }

  members
}

// Returns each combination of these conventions that some line allows, once.
fn allowed_among(rules: Rules, conventions: [Size]) -> List<Members> {
  proved require is_rising(conventions)

  claim every members: Members {
    result.has(members) == (is_allowed(rules, members) and is_part_of(members, conventions))
  }

  claim every members in result { result.count(other => other == members) == 1 }

  var allowed = Set<Members>()
  for line, names in rules.combinable {
    invariant every members: Members {
      allowed.has(members)
        == (members.size >= 2
          and is_subset(members, conventions)
          and any earlier in rules.combinable[..line] { are_named(rules, members, earlier) })
    }

    named = conventions.filter(member => names.has(rules.conventions[member].name()))
    spec before = allowed
    choices = subsets(named)
    for at, members in choices {
      invariant every other: Members {
        allowed.has(other) == (before.has(other) or (other.size >= 2 and choices[..at].has(other)))
      }

      if members.size >= 2 { _ = allowed.add(members) }
    }
  }

  allowed.keys()
}

fn subsets(members: [Size]) -> List<Members> {
  proved require is_rising(members)

  claim every subset: Members { result.has(subset) == is_subset(subset, members) }

  last = members.last() else return [[]]
  without = subsets(members[..members.size - 1])
  with_last = without.map(subset => subset + [last])
  prove every subset: Members {
    (without.has(subset) or with_last.has(subset)) == is_subset(subset, members)
  } by {
    subsets_grow(members, without, with_last, subset)
  }

  without + with_last
}

// Returns each of these combinations that yields the year. There may be thousands, so only those
// are kept.
pub fn matching(rules: Rules, combinations: [Members], puzzle: Puzzle) -> List<Convention> {
  claim every convention in result {
    yields_year(convention, puzzle) and any members in combinations {
      is_combined(convention, rules, members) and yields_together(rules, members, puzzle)
    }
  }

  claim every members in combinations {
    if yields_together(rules, members, puzzle) {
      any convention in result { is_combined(convention, rules, members) }
    }
  }

  var matches = List<Convention>()
  for members in combinations {
    convention = combine(rules, members)
    proof combined_yields_alike(convention, rules, members, puzzle)
    if convention.total(puzzle) == Int(puzzle.year) { matches.push(convention) }
  }

  matches
}

// Returns the one convention that has all of the members' lines. They mustn't clash.
pub fn combine(rules: Rules, members: [Size]) -> Convention {
  claim is_combined(result, rules, members)

  var variants = Values()
  for at, member in members {
    invariant every letter: Letter {
      (variants.get(letter) else rules.table_values.get(letter))
        == joint_value(rules, members[..at], letter)
    }

    for letter, value in rules.conventions[member].definition.variants { variants[letter] = value }
  }

  name = members.map(member => rules.conventions[member].name()).join(joiner)
  over_table(
    Definition { name, variants, hints: combined_reading(rules, members) },
    rules.table_values,
  )
}

fn combined_reading(rules: Rules, members: [Size]) -> HintReading {
  claim result == joint_reading(rules, members)

  for member in reverse members {
    if rules.conventions[member].definition.hints is some(reading) { return reading }
  }

  :whole
}

fn has_clash(rules: Rules, members: [Size]) -> Bool {
  claim result == not agree(rules, members)

  members.any(one => {
    definition = rules.conventions[one].definition
    members.any(other => one < other and clash(definition, rules.conventions[other].definition))
  })
}

// Only written lines clash, so this doesn't look at the table or at the default for hints.
fn clash(one: Definition, other: Definition) -> Bool {
  if one.hints is some(reading) and other.hints is some(others) and reading != others {
    return true
  }

  one.variants.any(
    (letter, value) => other.variants.get(letter) is some(others) and value != others
  )
}

// Returns true if a convention's lines could change this term's cell, in some combination.
fn touches(rules: Rules, member: Size, term: Term) -> Bool {
  claim result == could_change(rules, member, term)

  definition = rules.conventions[member].definition
  if definition.hints is some(reading) and not is_counted(term.place, reading) { return true }
  term.item is :letter(letter)
    and definition.variants.get(letter) is some(value)
    and rules.table_values.get(letter) != value
}

fn has_idle(rules: Rules, members: [Size], terms: [Term]) -> Bool {
  claim if agree(rules, members) {
    result == any member in members { is_idle(rules, members, member, terms) }
  }

  prove every member in members, term in terms {
    if agree(rules, members) and not could_change(rules, member, term) {
      joint_cell(rules, members, term) == joint_cell(rules, leaving_out(members, member), term)
    }
  } by {
    untouched_cells_stay(rules, members, member, term)
  }

  members.any(member => {
    others = members.filter(other => other != member)
    terms.all(term => {
      not touches(rules, member, term)
        or combined_cell(rules, members, term) == combined_cell(rules, others, term)
    })
  })
}

// Returns a cell of the combination's column, without the cost of building all of its values.
fn combined_cell(rules: Rules, members: [Size], term: Term) -> Cell {
  claim result == joint_cell(rules, members, term)

  value: u32? = match term.item {
    :number(number) => number
    :letter(letter) => combined_value(rules, members, letter)
  }

  term.cell(value, combined_reading(rules, members))
}

// The last member to give a value wins, as in `combine`.
fn combined_value(rules: Rules, members: [Size], letter: Letter) -> u32? {
  claim result == joint_value(rules, members, letter)

  for at, member in reverse members {
    invariant joint_value(rules, members, letter) == joint_value(rules, members[..at], letter)

    if rules.conventions[member].definition.variants.get(letter) is some(value) { return value }
  }

  rules.table_values.get(letter)
}
