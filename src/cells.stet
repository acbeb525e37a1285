// What a way of counting makes of each letter and number, which is what the worksheet shows.
import ./counting { Convention, HintReading, Sign }
import ./encodings { Letter }

// A hint's number stands at its start.
pub type Place = phrase | hint_start | rest_of_hint
pub type Item = number(u32) | letter(Letter)

// One letter or number of a chronogram, which has a row in the worksheet.
pub data Term { item: Item, place: Place, sign: Sign = :add }

pub type Cell = worth(Int) | unknown | not_counted

pub table is_counted(place: Place, reading: HintReading) -> Bool {
  :phrase       | _                       => true
  :hint_start   | :whole or :first_letter => true
  :rest_of_hint | :whole                  => true
  _             | _                       => false
}

// A letter with no value is unknown even where it wouldn't count.
pub fn Term.cell(self, value: u32?, reading: HintReading) -> Cell {
  known = value else return :unknown
  if is_counted(@place, reading) { :worth(@sign.factor * known) } else { :not_counted }
}

pub fn Term.cell_under(self, convention: Convention) -> Cell {
  value: u32? = match @item {
    :number(number) => number
    :letter(letter) => convention.values.get(letter)
  }

  @cell(value, convention.hints)
}
