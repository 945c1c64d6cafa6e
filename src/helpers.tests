// Short ways to write rows and pairs in tests.
import ./pairs { Cell, Pair, Row, Value }

// Reads a row such as "A_b". A capital is a typed cell, a small letter is a filled one, and _ is a
// blank. A and a are the setting's first value.
pub fn row(letters: Str) -> Row {
  letters.bytes.map(letter => match letter {
    'A'..='Z' => Cell.typed(letter - 'A')
    'a'..='z' => Cell.filled(letter - 'a')
    else => Cell.blank
  })
}

// Reads a pair, which is written as a row that holds nothing else.
pub fn pair(letters: Str) -> Pair {
  [first, second] = pairs.values_in(row(letters)) else panic("a pair has two values")
  Pair { first, second }
}

pub fn pair_set(written: [Str]) -> Set<Pair> { Set.of(written.map(letters => pair(letters))) }
