// The board under the picture where the pots that are out stand, and their way to it. A pot is out
// as soon as it's taken, and the style sheet only shows it getting there.
import page
import ./game
import ./physics/vector { Vector }
import ./rules/pots { Pot }
import ./scene/drawing
import ./scene/pottery { Vessel }

const journey_time = 1300ms

// Where a pot's foot is, in pixels from the page's corner, and how many of those make a centimeter.
data Spot { point: Vector, scale: F64 }

data Journey { key index: Int, pot: Pot, through: Vector, from: Spot, to: Spot }

var journeys: List<Journey> = []

// A Rewind or another door cuts a journey short.
pub live under_way = @journeys.filter(it => game.firing.pots_out().has(it.pot))

pub live is_busy = bring.running

pub action bring(index: Int, through: Vector) {
  restart if running for index

  pot = game.firing.pots[index]
  @journeys.retain(it => it.index != index)

  // The scroll is made with the next draw, so the board is measured after that.
  Window.scroll("board", 9999, 9999)
  await next_draw()
  turn = game.firing.pots_out().find(pot) else return
  (some(origin), some(door), some(board), some(place)) = (
    page.rect("main"),
    page.rect("#door"),
    page.rect("#board"),
    page.rect("#board li:nth-child({turn + 1}) svg"),
  ) else return
  scale = door.width / drawing.width
  corner = Vector(door.x - origin.x, door.y - origin.y)
  from = Spot { point: corner + (through - Vector(drawing.left, drawing.top)) * scale, scale }

  // When many come at once, the first ones' places have scrolled off the near end of the board.
  near = Vector(max(place.x, board.x) - origin.x, max(place.y, board.y) - origin.y)
  to = Spot {
    point: near + Vector(place.width / 2.0, place.height),
    scale: place.height / pottery.frame_height,
  }

  @journeys.push(Journey { index, pot, through, from, to })
  await sleep(journey_time)
  @journeys.retain(it => it.index != index)
}

pub view Board() {
  pots_out = game.firing.pots_out()

  <section class="board" aria-label="Your pots">
    if pots_out.is_empty() { <p>"Your pots will stand here."</p> }
    <ul id="board">
      for pot in pots_out key pot.form {
        <li class.awaited={@under_way.any(it => it.pot == pot)}>
          <svg viewBox={pottery.view_box} aria-hidden="true"><Vessel pot={pot}/></svg>
          <span>{pot.title()}</span>
        </li>
      }
    </ul>
  </section>
  for it in @under_way {
    <svg
      class="in-front"
      viewBox={pottery.view_box}
      aria-hidden="true"
      style.--frame-width="{pottery.frame_width}px"
      style.--frame-height="{pottery.frame_height}px"
      style.--from="{it.from.point.x}px {it.from.point.y}px"
      style.--from-scale={it.from.scale}
      style.--to="{it.to.point.x}px {it.to.point.y}px"
      style.--to-scale={it.to.scale}
    >
      <Vessel pot={it.pot}/>
    </svg>
  }
}

// The first part of each journey, from the shelf to the opening, is drawn behind the bricks.
pub view BehindTheWall() {
  for it in @under_way {
    <g
      class="behind"
      style.--from="{it.pot.foot.x}px {it.pot.foot.y}px"
      style.--to="{it.through.x}px {it.through.y}px"
    >
      <Vessel pot={it.pot}/>
    </g>
  }
}
