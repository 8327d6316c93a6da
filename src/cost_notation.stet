// Reads a cost as a designer writes it, such as 2RR, 1(R/G) or {2/W}{U}.
import ./costs { Bundle, Cost, Symbol }

pub table Problem | message: Str {
  stray_character | "write a number and capital letters with no spaces, as in 2RR or 1(R/G)"
  counted_letter  | "a number means resources of any kind, and can't follow a letter, so write two G and a W as GGW"
  bare_choice     | "put a choice in brackets, as in 1(R/G)"
  unclosed        | "a bracket isn't closed"
  empty_choice    | "a choice is empty, so write 0 if it's free"
  too_large       | "a number is too large"
}

// A blank cost is free.
pub fn read_cost(text: Str) -> Cost {
  // 2G1W could mean GGW or 3GW.
  for at in 1..text.size {
    if text[at - 1].is_letter() and text[at].is_digit() { fail Problem.counted_letter }
  }

  var cost = Cost.free(), rest = text.bytes
  while rest.first() is some(first) {
    if first is '(' | '{' {
      (inside, after) = rest[1..].cut(if first == '(' { ')' } else { '}' })
      rest = after else fail Problem.unclosed
      cost.add(read_choices(inside))
    } else {
      end = rest.find_where(byte => byte is '(' | '{') else rest.size

      // 1R/G could mean 1(R/G) or (1R/G).
      if rest[..end].has('/') { fail Problem.bare_choice }
      cost.add(read_choices(rest[..end]))
      rest = rest[end..]
    }
  }

  cost
}

fn read_choices(text: [u8]) -> Symbol {
  var choices = List<Bundle>()
  for choice in text.split('/') { choices.push(read_bundle(choice)) }
  Symbol { choices }
}

fn read_bundle(text: [u8]) -> Bundle {
  if text.is_empty() { fail Problem.empty_choice }

  var bundle = Bundle.of_any(0)
  for run in text.chunks_by(byte => byte.is_digit()) {
    if run[0].is_digit() {
      bundle = bundle.plus(Bundle.of_any(read_amount(run)))
      continue
    }

    for byte in run {
      if byte is not 'A'..='Z' { fail Problem.stray_character }
      bundle = bundle.plus(Bundle.of_letter(byte - 'A'))
    }
  }

  bundle
}

// An amount fits in 32 bits, so that the amounts of one cost can be added up.
fn read_amount(digits: [u8]) -> u32 {
  amount = digits.parse_digits(10) else fail Problem.too_large
  u32.of(amount) else fail Problem.too_large
}
