// How a name or a symbol looks to a person, rather than how it's spelled.
import unicode

const blank_braille = "\u{2800}"  // It prints as a space, though Unicode doesn't count it as one.

// What a reader sees of a text, who can't tell its spaces apart, or how an accent was typed.
pub fn as_seen(text: Str) -> Text {
  var visible = ""
  for c in text.replace(blank_braille, " ").chars {
    if not unicode.is_default_ignorable(c) { visible.push_char(c) }
  }

  unicode.nfc(unicode.words(visible).join(" "))
}

pub fn is_visible(text: Str) -> Bool { unicode.display_width(as_seen(text)) > 0 }

test as_seen {
  " Pass\u{a0} 1 "   => "Pass 1"
  "Be\u{301}al"      => "B\u{e9}al"
  "\u{fe0f}\u{3164}" => ""
}
