// Counts one chronogram the old way and under every convention and combination.
import ./cells { Term, terms_in, terms_of }
import ./chronograms { Chronogram, plain_puzzle }
import ./combinations { Members, is_combined, is_tried, yields_together }
import ./comparison { Explanation, explain, explains }
import ./counting { Convention, Puzzle, matching, yields_year }
import ./encodings { WrittenLetter }
import ./notation { text_of }
import ./old_site { OldTable }
import ./rules { Rules }

pub data Match { convention: Convention, is_combination: Bool, explanation: Explanation }

// The old site knew nothing of hints, so only a letter of the phrase has an old value.
pub data ComparedTerm { term: Term<WrittenLetter>, old_value: Size? }

pub data Finding {
  puzzle: Puzzle,
  terms: List<ComparedTerm>,
  matches: List<Match>,
  combinations_tried: Size,
}

pub fn Finding.of(chronogram: Chronogram, rules: Rules, old_table: OldTable) -> Finding {
  // The code doesn't call `puzzle`, so callers' proofs have to be told that it returns.
  claim chronogram.puzzle(rules) returns _ and result.puzzle == chronogram.puzzle(rules)
  claim result.terms.map(compared => compared.term) == terms_in(chronogram.written_puzzle(rules))

  // The declared conventions that yield the year come first, and the rest are combinations.
  claim starts_with_those_alone(result.matches, matching(rules.conventions, result.puzzle))

  // The worksheet and the causes both rest on what the old site answered.
  claim last OldTable.totals returned old_values
    and old_values.size == result.puzzle.phrase.size
    and (every at, compared in result.terms { compared.old_value == old_values.get(at) })
    and every found in result.matches {
      explains(found.explanation, rules.table_values, found.convention, result.puzzle, old_values)
    }

  // The combinations that match are exactly those that are tried and yield the year.
  claim every found in result.matches {
    if found.is_combination {
      any members: Members {
        is_tried(rules, members, result.puzzle)
          and yields_together(rules, members, result.puzzle)
          and is_combined(found.convention, rules, members)
      }
    }
  }

  claim every members: Members {
    if is_tried(rules, members, result.puzzle) and yields_together(rules, members, result.puzzle) {
      any found in result.matches {
        found.is_combination and is_combined(found.convention, rules, members)
      }
    }
  }

  claim result.is_matched_alone()
    == any convention in rules.conventions { yields_year(convention, result.puzzle) }

  claim result.matches.is_empty() == not has_match(result.puzzle, rules)
  claim result.is_only_by_combination() == needs_combination(result.puzzle, rules)

  claim result.combinations_tried == combinations.to_try(rules, result.puzzle).size
  claim if rules.combinable.size == 0 {
    result.combinations_tried == 0 and every found in result.matches { not found.is_combination }
  }

  // The causes leave nothing of the gap between the old site's sum and the recorded year.
  claim every found in result.matches { accounts_for(found.explanation, chronogram.year) }

  written = chronogram.written_puzzle(rules)
  puzzle = plain_puzzle(written)
  old_values = old_table.totals(written.phrase.map(letter => text_of(letter.chars)))
  tried = combinations.to_try(rules, puzzle)
  alone = matching(rules.conventions, puzzle).map(convention => Match {
    convention,
    is_combination: false,
    explanation: explain(rules.table_values, convention, puzzle, old_values),
  })

  combined = combinations.matching(rules, tried, puzzle).map(convention => Match {
    convention,
    is_combination: true,
    explanation: explain(rules.table_values, convention, puzzle, old_values),
  })

  prove every found in alone { accounts_for(found.explanation, puzzle.year) }
  prove every found in combined { accounts_for(found.explanation, puzzle.year) }

  terms = beside_old_values(terms_of(written), old_values)
  Finding { puzzle, terms, matches: alone + combined, combinations_tried: tried.size }
}

// The phrase's terms come first, so they're the ones that get a value.
fn beside_old_values(
  take terms: List<Term<WrittenLetter>>,
  old_values: [Size],
) -> List<ComparedTerm> {
  var compared = List<ComparedTerm>()
  for at, term in take terms {
    compared.push(ComparedTerm { term, old_value: old_values.get(at) })
  }

  compared
}

pub fn Finding.is_matched_alone(self) -> Bool { @matches.any(found => not found.is_combination) }

pub fn Finding.is_only_by_combination(self) -> Bool {
  claim result == (not @matches.is_empty() and not @is_matched_alone())

  not @matches.is_empty() and @matches.all(found => found.is_combination)
}

// ## What the claims mean

spec fn accounts_for(causes: Explanation, year: Int) -> Bool {
  (causes.encoding else 0) + (causes.spelling else 0) + (causes.hints else 0)
    == year - causes.old_sum
}

spec fn starts_with_those_alone(matches: [Match], alone: [Convention]) -> Bool {
  alone.size <= matches.size and every at, found in matches {
    if at < alone.size {
      not found.is_combination and identical(found.convention, alone[at])
    } else {
      found.is_combination
    }
  }
}

pub spec fn has_match(puzzle: Puzzle, rules: Rules) -> Bool {
  opaque

  (any convention in rules.conventions { yields_year(convention, puzzle) })
    or any members: Members {
      is_tried(rules, members, puzzle) and yields_together(rules, members, puzzle)
    }
}

pub spec fn needs_combination(puzzle: Puzzle, rules: Rules) -> Bool {
  opaque

  has_match(puzzle, rules)
    and not any convention in rules.conventions { yields_year(convention, puzzle) }
}
