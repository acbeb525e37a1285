// Counts one chronogram the old way and under every convention and combination.
import ./chronograms { Chronogram }
import ./combinations { Members, is_combined, is_tried, yields_together }
import ./comparison { Explanation, explain, explains }
import ./counting { Convention, Puzzle, matching, yields_year }
import ./notation { text_of }
import ./old_site { OldTable }
import ./rules { Rules }

pub data Match { name: Text, explanation: Explanation }

pub data Finding {
  puzzle: Puzzle,
  old_values: List<Size>,      // what the old site counted for each letter of the phrase
  matches: List<Match>,        // the declared conventions', and then those of `combined`
  combined: List<Convention>,  // the combinations that yield the year
  combinations_tried: Size,
}

pub fn Finding.of(chronogram: Chronogram, rules: Rules, old_table: OldTable) -> Finding {
  claim result.puzzle == chronogram.puzzle(rules)
  claim result.matches.map(found => found.name)
    == (matching(rules.conventions, chronogram.puzzle(rules)) + result.combined).map(
      convention => convention.name()
    )

  claim every at, convention in matching(rules.conventions, result.puzzle) + result.combined {
    result.matches.get(at) is some(found)
      and explains(
        found.explanation, rules.table_values, convention, result.puzzle, result.old_values,
      )
  }

  // The combinations that match are exactly those that are tried and yield the year.
  claim every convention in result.combined {
    any members: Members {
      is_tried(rules, members, result.puzzle)
        and yields_together(rules, members, result.puzzle)
        and is_combined(convention, rules, members)
    }
  }

  claim every members: Members {
    if is_tried(rules, members, result.puzzle) and yields_together(rules, members, result.puzzle) {
      any convention in result.combined { is_combined(convention, rules, members) }
    }
  }

  claim result.is_matched_alone()
    == any convention in rules.conventions { yields_year(convention, result.puzzle) }
  claim result.is_only_by_combination()
    == (not result.matches.is_empty() and not result.is_matched_alone())

  claim result.combinations_tried == combinations.to_try(rules, result.puzzle).size
  claim if rules.combinable.size == 0 {
    result.combined.size == 0 and result.combinations_tried == 0
  }

  // The causes leave nothing of the gap between the old site's sum and the recorded year.
  claim every found in result.matches {
    causes = found.explanation
    (causes.encoding else 0) + (causes.spelling else 0) + (causes.hints else 0)
      == chronogram.year - causes.old_sum
  }

  claim last OldTable.totals returned answer and answer == result.old_values

  puzzle = chronogram.puzzle(rules)
  written = rules.alphabet.as_written(chronogram.phrase.stripped)
  old_values = old_table.totals(written.map(letter => text_of(letter.chars)))
  tried = combinations.to_try(rules, puzzle)
  combined = combinations.matching(rules, tried, puzzle)
  matches = (matching(rules.conventions, puzzle) + combined).map(convention => Match {
    name: convention.name(),
    explanation: explain(rules.table_values, convention, puzzle, old_values),
  })

  Finding { puzzle, old_values, matches, combined, combinations_tried: tried.size }
}

pub fn Finding.is_matched_alone(self) -> Bool { @matches.size > @combined.size }

pub fn Finding.is_only_by_combination(self) -> Bool {
  not @combined.is_empty() and @matches.size == @combined.size
}
