// A share of a clean diffuser's oxygen transfer, in tenths of a percent.
pub type Tenths = Int where 0 <= it <= 1000

pub fn percent(tenths: Tenths) -> Text { "{tenths / 10}.{tenths % 10}%" }

expect Tenths.of(-1) is none and Tenths.of(1001) is none

test percent {
  0    => "0.0%"
  805  => "80.5%"
  1000 => "100.0%"
}
