// Combines declared conventions, as far as the editor's `combine` lines allow.
import ./counting { Convention, HintReading }
import ./declarations { Declared, joiner }
import ./rules { Rules }

// A combination is given by its members' places among the declared conventions, in rising order.
pub type Members = List<Size>

// Returns the one convention that has all of the members' lines. They mustn't clash.
pub fn combine(rules: Rules, members: [Size]) -> Convention {
  var values = copy rules.table_values
  for member in members {
    for letter, value in rules.declared[member].variants { values[letter] = value }
  }

  name = members.map(member => rules.declared[member].name).join(joiner)
  Convention { name, values, hints: reading_in(rules, members) }
}

fn reading_in(rules: Rules, members: [Size]) -> HintReading {
  for member in members {
    if rules.declared[member].hints is some(reading) { return reading }
  }

  :whole
}

fn has_clash(rules: Rules, members: [Size]) -> Bool {
  members.any(one => {
    members.any(other => one < other and clash(rules.declared[one], rules.declared[other]))
  })
}

// Only written lines clash, so this doesn't look at the table or at the default for hints.
fn clash(one: Declared, other: Declared) -> Bool {
  if one.hints is some(reading) and other.hints is some(others) and reading != others {
    return true
  }

  one.variants.any(
    (letter, value) => other.variants.get(letter) is some(others) and value != others
  )
}
