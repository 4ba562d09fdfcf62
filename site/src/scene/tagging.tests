import ../rules/laying { lay_wall }
import ./perspective

test "each tag is clear of the bricks, and every part of it is for its own pot" {
  wall = lay_wall(each(1..=20))
  ways_out = wall.firing.pots.map(it => some(it.foot))
  for pot in 0..12 {
    expect pot_at(wall.firing, ways_out.map(_ => none), tag_of(pot)) is none
    for turn in 0..12 {
      point = tag_of(pot) + Vector.at_angle(F64(turn) * 0.52) * 7.4
      expect perspective.brick_at(wall.bricks, point) is none
      expect pot_at(wall.firing, ways_out, point) == pot
    }
  }
}
