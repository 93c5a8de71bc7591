// Sets a zone's name or symbol at a known width, so that it stays in the room that it's given.
//
// The font is the viewer's, and in most fonts a W is several times as wide as an i. So the style
// sheet asks for a fixed-width font, and each line gives its length too, which holds even for a
// character that such a font lacks.
import markup
import unicode
import unicode/wrapping

// Each has a class in the style sheet. A column is 0.6 of the font's size, in pixels.
pub table Style | class: Str | column_width: F64 {
  label         | "tag"      | 8.0
  beside_chart  | "zone"     | 8.4
}

pub fn Style.width(self, words: Str) -> F64 {
  @column_width * F64(unicode.display_width(single_spaced(words)))
}

// Draws one line, whose baseline starts at x and y. `variant` is a further class.
pub fn Style.draw(self, words: Str, x: F64, y: F64, variant: Str = "") -> Html {
  class = if variant.is_empty() { @class } else { "{@class} {variant}" }
  """
    <text class="{class}" textLength="{@width(words).to_fixed(1)}" lengthAdjust="spacingAndGlyphs" x="{x.to_fixed(1)}" y="{y.to_fixed(1)}">{single_spaced(words)}</text>

    """
}

// Breaks the words into lines of at most this many columns, at their spaces where it can.
pub fn wrap(words: Str, columns: Int) -> List<Text> {
  wrapping
    .at_spaces(words, F64(columns), word => F64(unicode.display_width(word)))
    .flat_map(line => split(line, columns))
}

// Splits a line between the letters that a reader sees, or inside one that's wider than a line.
fn split(line: Str, columns: Int) -> List<Text> {
  var lines: List<Text> = [""], used = 0
  for letter in unicode.graphemes(line) {
    parts: List<Text> = if unicode.display_width(letter) <= columns {
      [letter]
    } else {
      letter.char_list().map(c => "{c}")
    }

    for part in parts {
      width = unicode.display_width(part)
      if used + width > columns {
        lines.push("")
        used = 0
      }

      lines[lines.size - 1].add(part)
      used += width
    }
  }

  lines
}

// A viewer drops any other spaces, and would stretch the letters to make up for them.
fn single_spaced(words: Str) -> Text { words.words().list().join(" ") }
