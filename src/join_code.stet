// The codes that students join with, such as K7QM-2XWD.

// These are hard to mistake for one another on a projector.
const symbols = "ABCDEFGHJKMNPQRSTUVWXYZ23456789"

pub fn random() -> Text {
  var drawn = ""
  for _ in 0..8 { drawn.push(symbols[Random.below(symbols.size)]) }
  tidy(drawn)
}

// Forgives lower case, spaces and a missing dash.
pub fn tidy(typed: Str) -> Text {
  var code = ""
  for byte in typed.bytes.upper_ascii() {
    if byte is not 'A'..='Z' | '0'..='9' { continue }
    if code.size == 4 { code.push('-') }
    code.push(byte)
  }

  code
}

expect tidy(each("K7QM-2XWD", " k7qm 2xwd ", "k7qm2xwd", "K7QM–2XWD")) == "K7QM-2XWD"
