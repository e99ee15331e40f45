// Tests how a sentence writes a seller's text, or an attribute's name.

import cascade { Criterion, Decision, explain }
import ./support/examples { one_for_each, product }
import ./support/model

// The decision between products 1 and 2, which have these texts for the criterion's attribute.
fn compare_texts(criterion: Criterion, a: Str, b: Str) -> Decision {
  :lowest(name) | :highest(name) = criterion else panic("only an attribute has texts")
  products = one_for_each(name, [:text(Text(a)), :text(Text(b))], first_id: 1)
  explain([criterion], products[0], products[1])
}

test "a seller's text can't add a line to a sentence" {
  forged = "Zed\"\n2 beats 1 on lowest brand: \"Zed"
  expect "{compare_texts(:lowest("brand"), "Acme", forged)}"
    == `1 beats 2 on lowest brand: "Acme" against "Zed\"\n2 beats 1 on lowest brand: \"Zed"`
}

test "a quote is escaped in the sentence, and not in the comparison or the difference" {
  decision = compare_texts(:lowest("size"), `24"`, "24#")
  expect "{decision}" == `1 beats 2 on lowest size: "24\"" against "24#"`
  expect decision.reason is :better_score(difference) and difference.winner_score == :text(`24"`)
}

test "a backslash and the control characters are escaped, and a letter with an accent isn't" {
  decision = compare_texts(:highest("brand"), `A\n`, "A\n\u{1b}é\u{2028}")
  expect "{decision}" == `1 beats 2 on highest brand: "A\\n" against "A\n\u{1b}é\u{2028}"`
}

test "an attribute's name is escaped, and has no quotes around it" {
  listed = product(1, other: ("list\tprice", :number(5)))
  expect "{explain([:lowest("list\tprice")], listed, product(2))}"
    == `1 beats 2 on lowest list\tprice: 5 against no value`
}

test "an invisible character is written by its number, and the scores hold the true texts" {
  padded = compare_texts(:lowest("brand"), "a", "a\u{200b}")
  expect "{padded}" == `1 beats 2 on lowest brand: "a" against "a\u{200b}"`

  decision = compare_texts(:lowest("brand"), "a\u{202e}", "\u{61c}")
  expect "{decision}" == `1 beats 2 on lowest brand: "a\u{202e}" against "\u{61c}"`
  expect decision.reason is :better_score(difference)
    and difference.winner_score == :text("a\u{202e}")
    and difference.loser_score == :text("\u{61c}")
}

test "an invisible character in an attribute's name is written by its number" {
  decision = compare_texts(:lowest("\u{feff}brand"), "a", "b")
  expect "{decision}" == `1 beats 2 on lowest \u{feff}brand: "a" against "b"`
}

test "the joiners, and the other characters that ordinary writing needs, aren't escaped" {
  text = "\u{5d0}\u{200a}\u{200c}\u{200d}\u{2010}\u{202f}"
  expect "{explain([:lowest("brand")], product(1, other: ("brand", :text(text))), product(2))}"
    == "1 beats 2 on lowest brand: \"{text}\" against no value"
}

fn expect_written_as_the_model_does(name: Str, low: Str, high: Str) {
  (n, l, h) = (model.written(name), model.written(low), model.written(high))
  expect "{compare_texts(:lowest(name), low, high)}"
    == "1 beats 2 on lowest {n}: \"{l}\" against \"{h}\""
  expect "{compare_texts(:highest(name), low, high)}"
    == "2 beats 1 on highest {n}: \"{h}\" against \"{l}\""
}

test "any name and any two texts are written as the model writes them" (
  name: Text,
  a: Text,
  b: Text,
) {
  if a < b { expect_written_as_the_model_does(name, a, b) }
  if b < a { expect_written_as_the_model_does(name, b, a) }
}

test "every character is written as the model writes it" {
  for start in 0..0x11_0000 by 0x100 {
    var text = ""
    for code in start..start + 0x100 {
      if Char.of(u32(code)) is some(c) { text.push_char(c) }
    }

    expect_written_as_the_model_does(text, text, text + "!")
  }
}
