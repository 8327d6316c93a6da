// Reads a card's keywords as a designer writes them, such as "Flying, Armor 2".
import unicode
import ./cards { Number }

// `text` is the whole of it, as it's written.
pub data Keyword { text: Text, name: Text, amount: Number? }

pub data Problem { message: Text }

const keyword_separators = ascii_set(",;\r\n")

const advice_on_amounts =
  "write an amount as in 1.5 or 1000, and put a space after a comma between keywords"

// Returns a card's keywords, by their `unicode.name_key`.
pub fn read_keywords(cell: Str) -> Map<Text, Keyword> {
  if has_broken_amount(cell) {
    fail Problem { message: "can't read {cell}: {advice_on_amounts}" }
  }

  var keywords = Map<Text, Keyword>()
  for written in cell.split_in(keyword_separators) {
    keyword = read_keyword(written)
    if keyword.name.is_empty() { continue }
    key = unicode.name_key(keyword.name)
    if keywords.has(key) {
      fail Problem { message: "the card has {keyword.name} twice" }
    }

    keywords[key] = keyword
  }

  keywords
}

// Armor 1,5 would be read as Armor 1 and a keyword 5, and Armor 1 000 as none of Armor 1.
fn has_broken_amount(cell: Str) -> Bool {
  for at in 2..cell.size {
    if cell[at - 2].is_digit() and cell[at - 1] == ',' and cell[at].is_digit() { return true }
  }

  cell.split_in(keyword_separators).any(written => {
    keyword = read_keyword(written)
    keyword.amount is not none and read_keyword(keyword.name).amount is not none
  })
}

fn read_keyword(written: Str) -> Keyword {
  text = unicode.trim(written)
  (name, last_word) = unicode.split_suffix_where(text, char => not char.is_space())
  if not name.is_empty() and Number.read(last_word) is some(amount) {
    return Keyword { text, name: unicode.trim(name), amount }
  }

  Keyword { text, name: text, amount: none }
}

// Whether a card could have this keyword written by itself. Armor 2 would be Armor with an amount.
pub fn is_keyword_name(name: Str) -> Bool {
  not name.is_empty()
    and name.bytes.find_in(keyword_separators) is none
    and read_keyword(name).amount is none
}
