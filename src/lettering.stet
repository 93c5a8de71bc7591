// Sets a zone's name or symbol at a known width, so that it stays in the room that it's given.
//
// The font is the viewer's, and in most fonts a W is several times as wide as an i. So the style
// sheet asks for a fixed-width font, and each line gives its length too, which holds even for a
// character that such a font lacks.
import markup
import unicode

// The cases are the style sheet's classes. A column is 0.6 of the font's size, in pixels.
pub table Style | column_width: F64 {
  tag           | 8.0
}

pub fn Style.width(self, words: Str) -> F64 {
  @column_width * F64(unicode.display_width(single_spaced(words)))
}

// Draws one line, whose baseline starts at x and y. `variant` is a further class.
pub fn Style.draw(self, words: Str, x: F64, y: F64, variant: Str) -> Html {
  """
    <text class="{@name} {variant}" textLength="{@width(words).to_fixed(1)}" lengthAdjust="spacingAndGlyphs" x="{x.to_fixed(1)}" y="{y.to_fixed(1)}">{single_spaced(words)}</text>

    """
}

// A viewer drops any other spaces, and would stretch the letters to make up for them.
fn single_spaced(words: Str) -> Text { words.words().list().join(" ") }
