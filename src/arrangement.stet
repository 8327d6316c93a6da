// A column's words, as the designer arranges them into an order.
import unicode
import ./cards { Quality }

// `words` go from least to most. They're listed first, and then those that are left out.
pub data Arrangement { column: Quality, words: List<Text>, left_out: List<Text> = [] }

pub fn has_word(words: [Text], word: Str) -> Bool {
  key = unicode.name_key(word)
  words.any(other => unicode.name_key(other) == key)
}

// Starts from the order that the column has, including the words that no card has any longer.
pub fn Arrangement.new(column: Quality, order: [Text], offered: [Text]) -> Arrangement {
  Arrangement { column, words: order, left_out: offered.filter(word => not has_word(order, word)) }
}

pub fn Arrangement.row_count(self) -> Size { @words.size + @left_out.size }

// Puts a word at the end of the order, or takes it out. Returns the row that it has now.
pub fn Arrangement.toggle(edit self, row: Size) -> Size {
  require row < @row_count()

  if row < @words.size {
    @left_out.insert(0, @words.remove(row))
    return @words.size
  }

  @words.push(@left_out.remove(row - @words.size))
  @words.size - 1
}

// Moves an ordered word by one place, if there's room. Returns the row that it has now.
pub fn Arrangement.move(edit self, row: Size, step: Int) -> Size {
  require step is -1 | 1

  to = row + step
  if row >= @words.size or not (0 <= to < @words.size) { return row }
  @words.swap(row, to)
  to
}
