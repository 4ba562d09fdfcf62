// What has become of a kiln's pots, at one moment.
import ./breaking
import ./brick { Brick }
import ./pots { Pot }

// A pot's turn is how many were out before it.
pub type Fate = on_shelf | out(turn: Int) | broken

pub type Firing { pub readonly pots: Frozen<List<Pot>>, pub readonly fates: List<Fate> }
  // Each pot has exactly one fate.
  claim @fates.size == @pots.size
  // A pot that has left its shelf stays as it is.
  claim every method { @can_follow(old self) }

pub fn Firing.new(take loaded: List<Pot>) -> Firing {
  Firing { fates: List.filled(loaded.size, Fate.on_shelf), pots: Frozen.of(loaded) }
}

// These pots, as they were at a moment that was saved.
pub fn Firing.restored(self, take fates: List<Fate>) -> Firing? {
  if fates.size != @pots.size { return none }
  Firing { pots: @pots, fates }
}

// Whether this can come later than `before`, without going back in time.
pub fn Firing.can_follow(self, before: Firing) -> Bool {
  @fates.size == before.fates.size
    and every i in 0..@fates.size { before.fates[i] == :on_shelf or @fates[i] == before.fates[i] }
}

pub fn Firing.with_fate(self, fate: Fate) -> List<Pot> {
  List.filled_by(@fates.size, i => i).filter(i => @fates[i] == fate).map(i => @pots[i])
}

// In the order in which they were taken.
pub fn Firing.taken(self) -> List<Pot> {
  List.filled_by(@fates.size, turn => @fates.find(:out(turn))).filter_map(i => @pots[try i])
}

pub fn Firing.count_inside(self) -> Int { @fates.count(it => it == :on_shelf) }
pub fn Firing.count_out(self) -> Int { @fates.count(it => it is :out(_)) }
pub fn Firing.count_broken(self) -> Int { @fates.count(it => it == :broken) }

pub fn Firing.unload(edit self, index: Int) {
  require 0 <= index < @fates.size and @fates[index] == :on_shelf

  @fates[index] = :out(@count_out())
}

pub fn Firing.break_behind(edit self, bricks: [Brick]) {
  for i in 0..@fates.size {
    if @fates[i] == :on_shelf and breaking.is_struck(@pots[i], bricks) { @fates[i] = :broken }
  }
}
