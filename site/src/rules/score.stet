// A finished door's result: the pots that were out, and the bricks that were stacked.
pub data Score { pots: Int, bricks: Int }

pub fn Score.label(self) -> Text {
  "{@pots.with_noun("pot", "pots")} with {@bricks.with_noun("brick", "bricks")}"
}

pub fn Score.beats(self, other: Score) -> Bool { (@pots, other.bricks) > (other.pots, @bricks) }

pub fn best_of(scores: [Score]) -> Score? {
  claim (result is none) == scores.is_empty()

  // It's one of them, and no other has more pots, or as many with fewer bricks.
  claim if result is some(best) {
    scores.has(best) and every it in scores {
      it.pots < best.pots or (it.pots == best.pots and it.bricks >= best.bricks)
    }
  }

  var best = try scores.first()
  for it in scores {
    if it.beats(best) { best = it }
  }

  best
}

expect Score { pots: 12, bricks: 70 }.beats(Score { pots: 11, bricks: 7 })
expect Score { pots: 12, bricks: 59 }.beats(Score { pots: 12, bricks: 60 })
expect not Score { pots: 12, bricks: 59 }.beats(Score { pots: 12, bricks: 59 })
