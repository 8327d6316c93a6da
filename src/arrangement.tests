fn words(text: Str) -> List<Text> { text.words().list().map(word => copy word) }

fn replacing(earlier: Str, arranged: Str, left_out: Str = "") -> Text {
  column = Quality { source: :column, name: "speed" }
  Arrangement { column, words: words(arranged), left_out: words(left_out) }.replacing(
    words(earlier)
  ).join(" ")
}

test "an order is replaced by what was arranged, without the words that were left out" {
  expect replacing("slow fast instant", "INSTANT slow", left_out: "Fast") == "INSTANT slow"
  expect replacing("slow fast", "", left_out: "slow fast") == ""
}

test "a word that wasn't shown stays after the words that it followed" {
  expect replacing("slow fast instant", "still slow instant") == "still slow fast instant"
  expect replacing("slow fast instant", "instant slow") == "instant slow fast"
  expect replacing("still slow fast instant", "fast slow") == "still fast slow instant"
  expect replacing("slow fast", "", left_out: "slow") == "fast"
}
