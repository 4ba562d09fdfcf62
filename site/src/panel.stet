// The column beside the picture.
import ./game
import ./scene/glow { Swatch }

pub view Panel() {
  <aside>
    <dl class="tally">
      <div><dt>"In the door"</dt><dd>"{game.wall.count_in(:doorway)}"</dd></div>
      <div><dt>"Stacked"</dt><dd>"{game.wall.count_in(:stack)}"</dd></div>
      <div><dt>"In the pit"</dt><dd>"{game.wall.count_in(:pit)}"</dd></div>
    </dl>
    <Legend/>
  </aside>
}

view Legend() {
  <section>
    <h2>"Follow the weight"</h2>
    <ul class="legend">
      for kilograms in [3, 20, 70] {
        <li><Swatch kilograms={F64(kilograms)}/>"{kilograms} kg"</li>
      }
    </ul>
    <p>
      "A bright line pins the bricks that it runs through. To free one, hold it and wiggle from side to side."
    </p>
  </section>
}
