// Anyone may take any name, so these keep one from changing how anything else is drawn.

pub view PersonName(name: Str) { <bdi class="person-name">{name}</bdi> }

// For a title, which can't hold markup. The name goes in a Unicode isolate, without the characters
// that could break out of one. Plain ASCII needs none.
pub fn isolated(name: Str) -> Text {
  var plain = ""
  for c in name.chars {
    if not is_breakout(c) { plain.push_char(c) }
  }

  if plain.bytes.all(byte => byte < 128) { plain } else { "\u{2068}{plain}\u{2069}" }
}

// These end a paragraph, or begin or end a stretch that has a direction of its own.
fn is_breakout(c: Char) -> Bool {
  c is '\u{0}'..='\u{1f}' | '\u{85}' | '\u{2028}'..='\u{202e}' | '\u{2066}'..='\u{2069}'
}
