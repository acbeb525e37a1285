// Says what the claims about combinations mean, and proves that leaving out those with an idle
// member loses no match.
part of combinations

import ./cells { adds_up_to, column_of, terms_in, the_column_decides_a_match }

// ## Which combinations are tried

pub spec fn is_tried(rules: Rules, members: [Size], puzzle: Puzzle) -> Bool {
  is_allowed(rules, members)
    and agree(rules, members)
    and every member in members { not is_idle(rules, members, member, terms_in(puzzle)) }
}

spec fn is_allowed(rules: Rules, members: [Size]) -> Bool {
  members.size >= 2
    and is_rising(members)
    and any names in rules.combinable { are_named(rules, members, names) }
}

spec fn are_named(rules: Rules, members: [Size], names: Set<Text>) -> Bool {
  every member in members {
    rules.conventions.get(member) is some(convention) and names.has(convention.name())
  }
}

spec fn agree(rules: Rules, members: [Size]) -> Bool {
  every one in members, other in members { lines_agree(rules, one, other) }
}

spec fn lines_agree(rules: Rules, one: Size, other: Size) -> Bool {
  readings = (written_reading(rules, one), written_reading(rules, other))
  (if readings is (some(a), some(b)) { a == b }) and every letter: Letter {
    values = (written_value(rules, one, letter), written_value(rules, other, letter))
    if values is (some(a), some(b)) { a == b }
  }
}

spec fn is_idle(rules: Rules, members: [Size], member: Size, terms: [Term]) -> Bool {
  count_alike(rules, members, leaving_out(members, member), terms)
}

spec fn count_alike(rules: Rules, one: [Size], other: [Size], terms: [Term]) -> Bool {
  every term in terms {
    joint_cell(rules, one, term) == joint_cell(rules, other, term)
  }
}

spec fn leaving_out(members: [Size], member: Size) -> [Size] {
  members.filter(other => other != member)
}

spec fn is_rising(members: [Size]) -> Bool {
  every at, member in members {
    every earlier in 0..at { members[earlier] < member }
  }
}

spec fn is_part_of(part: [Size], members: [Size]) -> Bool {
  every member in part { members.has(member) }
}

spec fn is_subset(part: [Size], members: [Size]) -> Bool {
  is_rising(part) and is_part_of(part, members)
}

// A subset either lacks the last member or ends with it.
proof fn subsets_grow(members: [Size], without: [Members], with_last: [Members], subset: Members) {
  require is_rising(members), members.size > 0
  require every other: Members {
    without.has(other) == is_subset(other, members[..members.size - 1])
  }

  require with_last.size == without.size
  require every at, other in without { with_last[at] == other + [members[members.size - 1]] }

  claim (without.has(subset) or with_last.has(subset)) == is_subset(subset, members)

  earlier = members[..members.size - 1]
  last = members[members.size - 1]
  if with_last.find(subset) is some(at) {
    // It's a subset of the earlier members, followed by one that's above them all.
    prove is_subset(without[at], earlier)
    prove is_subset(subset, members)
  } else if is_subset(subset, members) and subset.last() == last {
    // This can't happen, since `with_last` would have it.
    start: Members = subset[..subset.size - 1]
    prove is_subset(start, earlier)
    prove subset == start + [last]
  } else if is_subset(subset, members) {
    // It lacks the last member, so `without` has it.
    prove is_subset(subset, earlier)
  }
}

// ## How a combination counts

spec fn written_value(rules: Rules, member: Size, letter: Letter) -> u32? {
  (try rules.conventions.get(member)).definition.variants.get(letter)
}

spec fn written_reading(rules: Rules, member: Size) -> HintReading? {
  (try rules.conventions.get(member)).definition.hints
}

spec fn joint_value(rules: Rules, members: [Size], letter: Letter) -> u32? {
  claim if every member in members { written_value(rules, member, letter) is none } {
    result == rules.table_values.get(letter)
  } else {
    result is not none and any member in members { written_value(rules, member, letter) == result }
  }

  last = members.last() else return rules.table_values.get(letter)
  written_value(rules, last, letter) else joint_value(rules, members[..members.size - 1], letter)
}

spec fn joint_reading(rules: Rules, members: [Size]) -> HintReading {
  claim if every member in members { written_reading(rules, member) is none } {
    result == :whole
  } else {
    any member in members { written_reading(rules, member) == result }
  }

  last = members.last() else return :whole
  written_reading(rules, last) else joint_reading(rules, members[..members.size - 1])
}

spec fn joint_cell(rules: Rules, members: [Size], term: Term) -> Cell {
  value: u32? = match term.item {
    :number(number) => number
    :letter(letter) => joint_value(rules, members, letter)
  }

  term.cell(value, joint_reading(rules, members))
}

pub spec fn is_combined(convention: Convention, rules: Rules, members: [Size]) -> Bool {
  convention.reading() == joint_reading(rules, members) and every letter: Letter {
    convention.values.get(letter) == joint_value(rules, members, letter)
  }
}

pub spec fn yields_together(rules: Rules, members: [Size], puzzle: Puzzle) -> Bool {
  adds_up_to(terms_in(puzzle).map(term => joint_cell(rules, members, term)), puzzle.year)
}

proof fn combined_yields_alike(
  convention: Convention,
  rules: Rules,
  members: [Size],
  puzzle: Puzzle,
) {
  require is_combined(convention, rules, members)

  claim yields_year(convention, puzzle) == yields_together(rules, members, puzzle)

  the_column_decides_a_match(convention, puzzle)
  prove column_of(convention, terms_in(puzzle))
    == terms_in(puzzle).map(term => joint_cell(rules, members, term))
}

// ## Why a convention that touches nothing can be left out

spec fn could_change(rules: Rules, member: Size, term: Term) -> Bool {
  (written_reading(rules, member) is some(reading) and not is_counted(term.place, reading))
    or (term.item is :letter(letter)
      and written_value(rules, member, letter) is some(value)
      and rules.table_values.get(letter) != value)
}

proof fn untouched_cells_stay(rules: Rules, members: [Size], member: Size, term: Term) {
  claim if agree(rules, members) and not could_change(rules, member, term) {
    joint_cell(rules, members, term) == joint_cell(rules, leaving_out(members, member), term)
  }

  if not agree(rules, members) or could_change(rules, member, term) { return }
  others = leaving_out(members, member)
  prove every other in members { other == member or others.has(other) }
  prove is_counted(term.place, joint_reading(rules, members))
    == is_counted(term.place, joint_reading(rules, others))
  if term.item is :letter(letter) {
    prove joint_value(rules, members, letter) == joint_value(rules, others, letter)
  }
}

proof fn only_touching_are_tried(rules: Rules, members: [Size], puzzle: Puzzle) {
  claim if is_tried(rules, members, puzzle) {
    every member in members {
      member < rules.conventions.size
        and any term in terms_in(puzzle) { could_change(rules, member, term) }
    }
  }

  prove every member in members, term in terms_in(puzzle) {
    if agree(rules, members) and not could_change(rules, member, term) {
      joint_cell(rules, members, term) == joint_cell(rules, leaving_out(members, member), term)
    }
  } by {
    untouched_cells_stay(rules, members, member, term)
  }
}

// ## What must hold

// This says nothing of the members' order, so that can't matter. A convention's total and causes
// depend on just its values and its reading of hints.
pub proof fn a_combination_has_all_its_members_lines(
  convention: Convention,
  rules: Rules,
  members: [Size],
) {
  require agree(rules, members), is_combined(convention, rules, members)

  claim every member in members {
    (if written_reading(rules, member) is some(reading) { convention.reading() == reading })
      and every letter: Letter {
        if written_value(rules, member, letter) is some(value) {
          convention.values.get(letter) == value
        }
      }
  }

  claim every letter: Letter {
    if every member in members { written_value(rules, member, letter) is none } {
      convention.values.get(letter) == rules.table_values.get(letter)
    }
  }

  claim if every member in members { written_reading(rules, member) is none } {
    convention.reading() == :whole
  }
}

// If a combination that's allowed and has no clash yields the year, so does a part with the same
// column, which is either tried or a declared convention.
pub proof fn no_match_is_lost(rules: Rules, members: [Size], puzzle: Puzzle) {
  require rules.are_over_the_table()
  require is_allowed(rules, members), agree(rules, members), yields_together(rules, members, puzzle)

  spec part = without_idle(rules, members, terms_in(puzzle))
  claim is_part_of(part, members) and count_alike(rules, members, part, terms_in(puzzle))
  claim if part is [only] {
    rules.conventions.get(only) is some(convention) and yields_year(convention, puzzle)
  } else {
    is_tried(rules, part, puzzle) and yields_together(rules, part, puzzle)
  }

  idle_members_can_go(rules, members, terms_in(puzzle))
  prove terms_in(puzzle).map(term => joint_cell(rules, members, term))
    == terms_in(puzzle).map(term => joint_cell(rules, part, term))
  if part is [only] {
    combined_yields_alike(rules.conventions[only], rules, part, puzzle)
  }
}

// Idle members go one at a time, since each of two that say the same is idle beside the other.
spec fn without_idle(rules: Rules, members: [Size], terms: [Term]) -> [Size] {
  decreases members.size

  if members.size < 2 { return members }
  idle = members.first_where(member => is_idle(rules, members, member, terms)) else return members
  without_idle(rules, leaving_out(members, idle), terms)
}

proof fn idle_members_can_go(rules: Rules, members: [Size], terms: [Term]) {
  require is_rising(members), members.size > 0
  decreases members.size

  spec part = without_idle(rules, members, terms)
  claim part.size > 0 and is_subset(part, members) and count_alike(rules, members, part, terms)
  claim part.size == 1 or every member in part { not is_idle(rules, part, member, terms) }

  if members.size < 2 { return }
  idle = members.first_where(member => is_idle(rules, members, member, terms)) else return
  prove leaving_out(members, idle).has(members[0]) or leaving_out(members, idle).has(members[1])
  idle_members_can_go(rules, leaving_out(members, idle), terms)
}
