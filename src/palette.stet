// The colors that stand for transfer loss. The scale is the same on every map, so that two weeks
// can be compared, and it darkens all the way, so that it reads without color too.
import colors { Color }
import ./tenths { Tenths }

pub const stops: List<(Tenths, Color)> = [
  (0, colors.rgb(232, 246, 252)),
  (100, colors.rgb(178, 222, 204)),
  (200, colors.rgb(186, 194, 98)),
  (350, colors.rgb(198, 140, 42)),
  (550, colors.rgb(156, 70, 30)),
  (1000, colors.rgb(44, 18, 16)),
]

pub fn of_loss(loss: Tenths) -> Color {
  above = 1 + (stops[1..].find_where(((limit, _)) => loss <= limit) else panic("the last is 1000"))
  (low, from) = stops[above - 1]
  (high, to) = stops[above]
  colors.rgb(
    blend(from.red(), to.red(), loss - low, high - low),
    blend(from.green(), to.green(), loss - low, high - low),
    blend(from.blue(), to.blue(), loss - low, high - low),
  )
}

fn blend(from: u8, to: u8, part: Int, whole: Int) -> u8 {
  u8((Int(from) * (whole - part) + Int(to) * part) / whole)
}

test "the scale passes through its stops" {
  for (loss, color) in stops { expect of_loss(loss) == color }
}

test "one percent more loss is always darker" {
  for loss in 0..=990 {
    expect of_loss(loss + 10).to_oklab().0 < of_loss(loss).to_oklab().0
  }
}
