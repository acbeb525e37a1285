// Compares the command with a model of the sample's conventions, which shares nothing with the
// code.
import server/scenarios
import ../main { with_sample }
import ./output { labeled }
import ./running { run_on }

// A piece of a phrase. `old_site` is what the old site made of it, and `by_table` what it's worth.
table Piece      | text: Str         | old_site: Int | by_table: Int {
  be             | "ب"               | 2             | 2
  be_with_vowel  | "ب\u{651}\u{650}" | 2             | 2
  urdu_kaf       | "\u{6a9}"         | 20            | 20
  arabic_kaf     | "\u{643}"         | 0             | 20
  madd           | "\u{622}"         | 1             | 1
  madd_apart     | "ا\u{64e}\u{653}" | 1             | 1
  ye_hamza       | "\u{626}"         | 10            | 10
  ye_hamza_apart | "\u{64a}\u{654}"  | 0             | 10
  he_high_hamza  | "\u{647}\u{674}"  | 0             | 5
  urdu_te        | "\u{6c3}"         | 5             | 5
  arabic_te      | "\u{629}"         | 0             | 5
  hamza          | "ء"               | 0             | 0
  lam_alif       | "\u{fefb}"        | 0             | 31
  gap            | " \u{200c}"       | 0             | 0
  unknown        | "ښ"               | 0             | 0
}

table Way    | label: Str {
  usual      | "usual"
  long_madd  | "long-madd"
  full_te    | "full-te"
  hamza_alif | "hamza-alif"
  hint_head  | "hint-head"
}

table spelled(way: Way, piece: Piece) -> Int {
  :long_madd  | :madd or :madd_apart   => 1
  :full_te    | :urdu_te or :arabic_te => 395
  :hamza_alif | :hamza                 => 1
  _           | _                      => 0
}

fn is_only_gaps(pieces: [Piece]) -> Bool {
  not pieces.is_empty() and pieces.all(piece => piece is :gap)
}

// A mix is one convention, or a combination.
fn spelling(mix: [Way], pieces: [Piece]) -> Int {
  pieces.sum(piece => mix.sum(way => spelled(way, piece)))
}

fn counted_part(mix: [Way], hint: [Piece]) -> List<Piece> {
  letters = hint.filter(piece => piece != :gap)
  if mix.has(:hint_head) { copy letters.first_items(1) } else { letters }
}

fn model_hint(mix: [Way], hint: [Piece]) -> Int {
  counted_part(mix, hint)
    .sum(piece => if mix.has(:hint_head) and piece is :lam_alif { 30 } else { piece.by_table })
}

fn model_total(mix: [Way], phrase: [Piece], hint: [Piece], sign: Int) -> Int {
  phrase.sum(piece => piece.by_table)
    + spelling(mix, phrase)
    + sign * (model_hint(mix, hint) + spelling(mix, counted_part(mix, hint)))
}

fn model_line(mix: [Way], phrase: [Piece], hint: [Piece], sign: Int) -> Text {
  name = mix.map(way => way.label).join("+")
  var line = "{name} (old site {phrase.sum(piece => piece.old_site)}"
  encoding = phrase.sum(piece => piece.by_table - piece.old_site)
  if encoding != 0 { line.add(", encoding accident {with_sign(encoding)}") }
  in_phrase = spelling(mix, phrase)
  in_hint = spelling(mix, counted_part(mix, hint))
  if in_phrase + in_hint > 0 {
    line.add(", spelling convention {with_sign(in_phrase + sign * in_hint)}")
  }

  if not hint.is_empty() {
    line.add(", hints {with_sign(sign * model_hint(mix, hint))}")
  }

  line + ")"
}

const sample_combinations: List<List<Way>> = [
  [:long_madd, :full_te],
  [:long_madd, :hamza_alif],
  [:long_madd, :hint_head],
  [:full_te, :hamza_alif],
  [:full_te, :hint_head],
  [:hamza_alif, :hint_head],
  [:long_madd, :full_te, :hamza_alif],
  [:long_madd, :full_te, :hint_head],
  [:long_madd, :hamza_alif, :hint_head],
  [:full_te, :hamza_alif, :hint_head],
  [:long_madd, :full_te, :hamza_alif, :hint_head],
]

fn is_idle(way: Way, mix: [Way], phrase: [Piece], hint: [Piece]) -> Bool {
  if way != :hint_head {
    return spelling([way], phrase + counted_part(mix, hint)) == 0
  }

  letters = hint.filter(piece => piece != :gap)
  first = letters.first() else return true
  first != :lam_alif and letters[1..].all(piece => piece is :unknown)
}

fn with_sign(number: Int) -> Text {
  if number > 0 { "+{number}" } else { "{number}" }
}

test "the command agrees with the model" (
  first: Piece,
  rest: List<Piece>,
  hint: List<Piece>,
  is_added: Bool,
  poets_way: Way,
  poets_other_ways: Set<Way>,
) with scenarios {
  phrase = [first] + rest
  sign = if is_added { 1 } else { -1 }
  poets_mix = Way.all.filter(way => way == poets_way or poets_other_ways.has(way))
  year = model_total(poets_mix, phrase, hint, sign).abs()
  hint_text = hint.map(piece => piece.text).join("")
  hint_cells = if is_added { "{hint_text}," } else { ",{hint_text}" }
  has_unknown = phrase.has(:unknown) or hint.has(:unknown)
  alone: List<List<Way>> = Way.all.map(way => [way])
  tried = sample_combinations.filter(mix => not mix.any(way => is_idle(way, mix, phrase, hint)))
  expected = (alone + tried)
    .filter(mix => not has_unknown and model_total(mix, phrase, hint, sign) == year)
    .map(mix => model_line(mix, phrase, hint, sign))

  with_sample(() => {
    outcome = run_on("A,{phrase.map(piece => piece.text).join("")},{year},{hint_cells}")
    if is_only_gaps(phrase) or is_only_gaps(hint) {
      expect outcome.exit_code == 2 and outcome.stdout.is_empty()
      expect outcome.stderr.contains("records:2: ") and outcome.stderr.contains("no letters")
      return
    }

    expect labeled(outcome, "match") == expected
    expect labeled(outcome, "combinations tried")
      == if tried.is_empty() { [] } else { ["{tried.size}"] }
    expect labeled(outcome, "unknown letter").is_empty() == not has_unknown
    expect outcome.exit_code == if expected.is_empty() { 1 } else { 0 }
  })
}
