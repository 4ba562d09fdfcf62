import ./controls { Controls }
import ./gauge { Gauge }
import ./panel { Panel }
import ./scene/stage { Stage }

view Page() {
  <main class="dark">
    <header>
      <h1>"The Kiln Door Bricks"</h1>
      <p>
        "The firing is over, and there's no mortar in this door. How much of it can you take out before it lets go?"
      </p>
    </header>
    <Stage/>
    <Gauge/>
    <Controls/>
    <Panel/>
  </main>
}
