// A column's words, as the designer arranges them into an order.
import unicode
import ./cards { Quality }

// `words` go from least to most. They're listed first, and then those that are left out.
pub data Arrangement { column: Quality, words: List<Text>, left_out: List<Text> = [] }

pub fn has_word(words: [Text], word: Str) -> Bool { find_word(words, word) is not none }

fn find_word(words: [Text], word: Str) -> Size? {
  key = unicode.name_key(word)
  words.find_where(other => unicode.name_key(other) == key)
}

// Starts from the order that the column has, including the words that no card has any longer.
pub fn Arrangement.new(column: Quality, order: [Text], offered: [Text]) -> Arrangement {
  Arrangement { column, words: order, left_out: offered.filter(word => not has_word(order, word)) }
}

pub fn Arrangement.row_count(self) -> Size { @words.size + @left_out.size }

// Puts a word at the end of the order, or takes it out. Returns the row that it has now.
pub fn Arrangement.toggle(edit self, row: Size) -> Size {
  require row < @row_count()

  if row < @words.size {
    @left_out.insert(0, @words.remove(row))
    return @words.size
  }

  @words.push(@left_out.remove(row - @words.size))
  @words.size - 1
}

// Moves an ordered word by one place, if there's room. Returns the row that it has now.
pub fn Arrangement.move(edit self, row: Size, step: Int) -> Size {
  require step is -1 | 1

  to = row + step
  if row >= @words.size or not (0 <= to < @words.size) { return row }
  @words.swap(row, to)
  to
}

pub fn Arrangement.emptied(self) -> Arrangement {
  Arrangement { column: @column, words: [], left_out: @words + @left_out }
}

spec fn is_among(word: Text, words: [Text]) -> Bool {
  any other in words { unicode.name_key(other) == unicode.name_key(word) }
}

// Returns the order that replaces `earlier`. That may have been saved by hand or in another window,
// with words that the designer wasn't shown. Each of those stays after the ones that it followed.
pub fn Arrangement.replacing(self, earlier: [Text]) -> List<Text> {
  claim every word in @words { result.has(word) }
  claim every word in earlier { is_among(word, result) or is_among(word, @left_out) }

  var order = @words, next: Size = 0
  for word in earlier {
    if find_word(order, word) is some(at) {
      next = max(next, at + 1)
    } else if not has_word(@left_out, word) {
      order.insert(next, word)
      next += 1
    }
  }

  order
}
