// Counts one chronogram the old way and under every convention.
import ./chronograms { Chronogram }
import ./comparison { Explanation, explain }
import ./counting { Puzzle, matching }
import ./notation { text_of }
import ./old_site { OldTable }
import ./rules { Rules }

pub data Match { name: Text, explanation: Explanation }

// `old_values` has what the old site counted for each letter of the phrase.
pub data Finding { puzzle: Puzzle, old_values: List<Size>, matches: List<Match> }

pub fn Finding.of(chronogram: Chronogram, rules: Rules, old_table: OldTable) -> Finding {
  claim result.matches.map(found => found.name)
    == matching(rules.conventions, chronogram.puzzle(rules)).map(convention => convention.name)

  puzzle = chronogram.puzzle(rules)
  written = rules.as_written(chronogram.phrase.stripped)
  old_values = old_table.totals(written.map(chars => text_of(chars)))
  matches = matching(rules.conventions, puzzle).map(convention => Match {
    name: convention.name,
    explanation: explain(rules.table_values, convention, puzzle, old_values),
  })

  Finding { puzzle, old_values, matches }
}
