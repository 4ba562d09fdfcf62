// A finished door's result: the pots that were out, and the bricks that were stacked.
pub data Score { pots: Int, bricks: Int }

pub fn Score.label(self) -> Text {
  "{@pots.with_noun("pot", "pots")} with {@bricks.with_noun("brick", "bricks")}"
}
