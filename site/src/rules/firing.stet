// What has become of a kiln's pots, at one moment.
import ./breaking
import ./brick { Brick }
import ./pots { Pot }
import ./score { Score }

// A pot's turn is how many were out before it.
pub type Fate = on_shelf | out(turn: Int) | broken

pub type Firing {
  pub readonly pots: Frozen<List<Pot>>,
  pub readonly fates: List<Fate>,
  pub readonly score: Score?,
}
  // Each pot has exactly one fate.
  claim @fates.size == @pots.size
  // There's a result just when the last pot has left its shelf, and it counts those that are out.
  claim is_right(@score, @fates)
  // A pot that has left its shelf stays as it is, and so does a result.
  claim every method { @can_follow(old self) and identical(@pots, old @pots) }

fn is_right(score: Score?, fates: [Fate]) -> Bool {
  is_finished = not fates.is_empty() and not fates.has(:on_shelf)
  if score is some(it) {
    is_finished and it.pots == fates.count(fate => fate is :out(_))
  } else {
    not is_finished
  }
}

pub fn Firing.new(take loaded: List<Pot>) -> Firing {
  Firing { fates: List.filled(loaded.size, Fate.on_shelf), pots: Frozen.of(loaded), score: none }
}

// These pots, as they were at a moment that was saved.
pub fn Firing.restored(self, take fates: List<Fate>, score: Score? = none) -> Firing? {
  if fates.size != @pots.size or not is_right(score, fates) { return none }
  Firing { pots: @pots, fates, score }
}

// Whether this can come later than `before`, without going back in time.
pub fn Firing.can_follow(self, before: Firing) -> Bool {
  @fates.size == before.fates.size
    and (before.score is none or @score == before.score)
    and every i in 0..@fates.size { before.fates[i] == :on_shelf or @fates[i] == before.fates[i] }
}

pub fn Firing.with_fate(self, fate: Fate) -> List<Pot> {
  List.filled_by(@fates.size, i => i).filter(i => @fates[i] == fate).map(i => @pots[i])
}

// The pots' indexes, with the top shelf first, and left to right.
pub fn Firing.in_order(self) -> List<Int> {
  claim every i in 0..@pots.size { result.has(i) }
  claim every i in result { 0 <= i < @pots.size }

  List.filled_by(@pots.size, i => i).sorted_by(i => (@pots[i].foot.y, @pots[i].foot.x))
}

// In the order in which they were taken.
pub fn Firing.pots_out(self) -> List<Pot> {
  List.filled_by(@fates.size, turn => @fates.find(:out(turn))).filter_map(i => @pots[try i])
}

pub fn Firing.count_inside(self) -> Int { @fates.count(it => it == :on_shelf) }
pub fn Firing.count_out(self) -> Int { @fates.count(it => it is :out(_)) }
pub fn Firing.count_broken(self) -> Int { @fates.count(it => it == :broken) }

// A result that wasn't there before counts these bricks.
pub spec fn Firing.is_scored_by(self, before: Firing, bricks: [Brick]) -> Bool {
  if before.score is none and @score is some(it) {
    it.bricks == bricks.count(brick => brick.place == :stack)
  } else {
    @score == before.score
  }
}

// Just the pots that these bricks strike on their shelves have broken, and none has come out.
pub spec fn Firing.is_after_blows(self, before: Firing, bricks: [Brick]) -> Bool {
  identical(@pots, before.pots) and @is_scored_by(before, bricks) and every i in 0..@fates.size {
    if before.fates[i] == :on_shelf and breaking.is_struck(@pots[i], bricks) {
      @fates[i] == :broken
    } else {
      @fates[i] == before.fates[i]
    }
  }
}

pub fn Firing.take_pot(edit self, index: Int, bricks: [Brick]) {
  @clear_shelf(index, :out(@count_out()), bricks)
}

pub fn Firing.break_behind(edit self, bricks: [Brick]) {
  claim @is_after_blows(old self, bricks)

  spec before = self
  for i in 0..@fates.size {
    invariant identical(@pots, before.pots) and @is_scored_by(before, bricks)
    invariant every j in 0..@fates.size {
      is_hit = j < i and before.fates[j] == :on_shelf and breaking.is_struck(@pots[j], bricks)
      @fates[j] == (if is_hit { Fate.broken } else { before.fates[j] })
    }

    if @fates[i] == :on_shelf and breaking.is_struck(@pots[i], bricks) {
      @clear_shelf(i, :broken, bricks)
    }
  }
}

fn Firing.clear_shelf(edit self, index: Int, fate: Fate, bricks: [Brick]) {
  require 0 <= index < @fates.size and @fates[index] == :on_shelf

  @fates[index] = fate
  if @fates.has(:on_shelf) { return }
  @score = Score {
    pots: @fates.count(it => it is :out(_)),
    bricks: bricks.count(it => it.place == :stack),
  }
}
