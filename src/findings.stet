// Counts one chronogram the old way and under every convention.
import ./chronograms { Chronogram }
import ./comparison { Explanation, explain, explains }
import ./counting { Puzzle, matching }
import ./notation { text_of }
import ./old_site { OldTable }
import ./rules { Rules }

pub data Match { name: Text, explanation: Explanation }

// `old_values` has what the old site counted for each letter of the phrase.
pub data Finding { puzzle: Puzzle, old_values: List<Size>, matches: List<Match> }

pub fn Finding.of(chronogram: Chronogram, rules: Rules, old_table: OldTable) -> Finding {
  claim result.puzzle == chronogram.puzzle(rules)
  claim result.matches.map(found => found.name)
    == matching(rules.conventions, chronogram.puzzle(rules)).map(convention => convention.name)

  claim every at, convention in matching(rules.conventions, result.puzzle) {
    result.matches.get(at) is some(found)
      and explains(
        found.explanation, rules.table_values, convention, result.puzzle, result.old_values,
      )
  }

  // The causes leave nothing of the gap between the old site's sum and the recorded year.
  claim every found in result.matches {
    causes = found.explanation
    (causes.encoding else 0) + (causes.spelling else 0) + (causes.hints else 0)
      == chronogram.year - causes.old_sum
  }

  claim last OldTable.totals returned answer and answer == result.old_values

  puzzle = chronogram.puzzle(rules)
  written = rules.as_written(chronogram.phrase.stripped)
  old_values = old_table.totals(written.map(chars => text_of(chars)))
  matches = matching(rules.conventions, puzzle).map(convention => Match {
    name: convention.name,
    explanation: explain(rules.table_values, convention, puzzle, old_values),
  })

  Finding { puzzle, old_values, matches }
}
