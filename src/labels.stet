// Finds room on the map for each zone's label.
import markup
import ./basin { Basin }
import ./fouling { Diffuser }
import ./lettering { Style }
import ./shape

// These are in pixels.
const height = 19.0          // A line of text, with its white edge.
const padding = 8.0          // What a label takes across, on top of its text.
const left_inset = 6.0       // From the left of its block to the text.
const usual_baseline = 16.0  // From the top of its block, which is clear of the border there.
const tail_room = 5.0        // What a letter such as g takes below the baseline.

// The start of the baseline is measured from the grid's top left corner.
pub data Label { words: Text, x: F64, y: F64 }

// How a reader finds a zone on the map. One that has no label is found by its first diffuser.
pub type Locator = label(Label) | first_diffuser(Diffuser)

// Labels a zone with its name if there's room for that anywhere on it, or else with its symbol.
// `cell` is the side of a cell, in pixels.
pub fn locate(site: Basin, zone: Int, diffusers: [Diffuser], cell: F64) -> Locator {
  rows = cells_to_cover(height, cell)
  choices: List<Text> = [site.zones[zone].name, "{site.zones[zone].symbol}"]
  for words in choices {
    columns = cells_to_cover(Style.label.width(words) + padding, cell)
    (row, column) = shape.find_block(site.grid, zone, diffusers, rows, columns) else continue
    baseline = min(usual_baseline, F64(rows) * cell - tail_room)
    return :label(Label {
      words,
      x: F64(column) * cell + left_inset,
      y: F64(row) * cell + baseline,
    })
  }

  :first_diffuser(diffusers[0])
}

// `variant` is a further class of the style sheet's.
pub fn Label.draw(self, variant: Str) -> Html { Style.label.draw(@words, @x, @y, variant) }

// The tolerance keeps a rounding error from adding a cell to an exact fit.
fn cells_to_cover(pixels: F64, cell: F64) -> Int {
  (pixels / cell - 1e-9).ceil().to_int() else panic("a cell has a size")
}
