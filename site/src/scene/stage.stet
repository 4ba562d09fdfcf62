// The picture of the kiln. What moves has an <svg> of its own, so the scenery is painted only once.
import ../board { BehindTheWall }
import ../game
import ../input
import ../rules/brick { Brick }
import ../rules/kiln { Place }
import ../rules/pull
import ./bricks { FlushBrick, NumberOnTop, RaisedBrick, StackedBrick }
import ./drawing
import ./dust { Dust }
import ./glow { Glow }
import ./marks { Marks, NumberGaps, Plan }
import ./perspective
import ./pottery { Shelves }
import ./scenery { Scenery }
import ./shards { Shards }
import ./stacking
import ./strain { Strain }

pub view Stage() {
  <div id="stage" class="stage" aria-busy={game.is_loading}>
    <div class="frame" style.--reach={reach_needed(game.wall.bricks)}>
      <svg viewBox={drawing.view_box} aria-hidden="true">
        <Scenery><Shelves on_shelves={game.firing.with_fate(:on_shelf)}/></Scenery>
      </svg>
      <svg
        id="door"
        viewBox={drawing.view_box}
        role="application"
        aria-label="The kiln door"
        tabindex="0"
        class.can-grab={input.chosen is not none}
        class.can-choose={input.is_over_pot}
        class.holding={game.in_hand is not none}
        on.pointerdown={input.press(event)}
        on.pointermove={input.move(event)}
        on.pointerup={input.release(event)}
        on.pointercancel={input.release(event)}
        on.pointerleave={input.leave(event)}
        on.keydown={input.press_key(event)}
        on.blur={game.let_go()}
        on.contextmenu={if game.in_hand is not none { event.prevent_default() }}
      >
        <BrokenPots/>
        <BehindTheWall/>
        <Doorway/>
        <Glow wall={game.wall} place={:doorway}/>
        <NumberGaps/>
        <Marks/>
        <Numbers place={:doorway}/>
        <Stacks/>
        <Pit/>
        <Glow wall={game.wall} place={:pit}/>
        <Numbers place={:pit}/>
        <StickingOut/>
        <Dust/>
        <Plan/>
        <Highlight/>
      </svg>
    </div>
  </div>
}

// How far a narrow window has to see each way, to show every brick that can be picked up. It goes
// in steps, so that the picture isn't resized on every frame of a fall.
fn reach_needed(bricks: [Brick]) -> F64 {
  furthest = bricks.filter(it => it.is_in_play()).map(it => it.motion.position.x.abs()).max()
  [77.0, 100.0, 125.0].first_where(reach => (furthest else 0.0) < reach - 3.0)
    else (drawing.width / 2.0)
}

view BrokenPots() {
  for index, pot in game.firing.pots key pot.form {
    if game.firing.fates[index] != :broken { continue }
    <g class="broken" data-pot={pot.title()} transform={drawing.placement(pot.foot, 0.0)}>
      <Shards pot={pot} is_breaking={not game.is_as_loaded}/>
    </g>
  }
}

// Draws one part of each brick in a place, unless it's partly out. The part is told whether its
// brick is straining.
view EachFlushBrick(place: Place, part: view(Brick, Bool)) {
  for it in game.wall.bricks key it.identity.number {
    if it.place == place and it.drawn == 0 { part(it, game.straining == it.index()) }
  }
}

view Doorway() {
  <path class="inner-faces" d={perspective.inner_faces(game.wall.bricks)}/>
  <g class="doorway">
    <EachFlushBrick place={:doorway} part={FlushBrick}/>
  </g>
}

// A shadow sets the heap apart from the door behind it.
view Pit() {
  heap = game.wall.bricks.filter(it => it.place == :pit)

  <path class="heap-shadow" d={heap.map(it => drawing.path_of(it.outline())).join("")}/>
  <g class="pit">
    <EachFlushBrick place={:pit} part={FlushBrick}/>
  </g>
}

view Numbers(place: Place) {
  <g class="numbers-{place.name}" aria-hidden="true">
    <EachFlushBrick place={place} part={NumberOnTop}/>
  </g>
}

view StickingOut() {
  <g class="sticking-out">
    for it in perspective.sticking_out(game.wall.bricks) key it.identity.number {
      <RaisedBrick it={it} is_straining={game.straining == it.index()}/>
    }
  </g>
}

view Stacks() {
  <g class="stacks">
    for stacked in stacking.arrange(game.wall.bricks) {
      <StackedBrick
        it={game.wall.bricks[stacked.index]}
        position={stacked.position}
        is_arriving={not game.is_as_loaded}
      />
    }
  </g>
}

view Highlight() {
  index = input.chosen else return

  <g class="feel-{pull.feel_of(game.wall.grip_on(index)).name}">
    <path class="highlight" d={drawing.path_of(perspective.front_of(game.wall.bricks[index]))}/>
    if game.straining == index { <Strain wall={game.wall} index={index}/> }
  </g>
}
