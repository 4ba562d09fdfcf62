// The picture of the kiln. What moves has an <svg> of its own, so the scenery is painted only once.
import ../game
import ./bricks { FlushBrick }
import ./drawing
import ./glow { Glow }
import ./perspective
import ./scenery { Scenery }

pub view Stage() {
  <div class="stage">
    <div class="frame">
      <svg viewBox={drawing.view_box} aria-hidden="true"><Scenery><g/></Scenery></svg>
      <svg id="door" viewBox={drawing.view_box} role="img" aria-label="The kiln door">
        <Doorway/>
        <Glow wall={game.wall}/>
      </svg>
    </div>
  </div>
}

view Doorway() {
  <path class="inner-faces" d={perspective.inner_faces(game.wall.bricks)}/>
  <g class="doorway">
    for it in game.wall.bricks key it.identity.number { <FlushBrick it={it}/> }
  </g>
}
