// The page. `loading` and `ticking` draw nothing, and are imported so that their tasks run.
import ./choosing
import ./controls { Controls }
import ./board { Board }
import ./ending { Ending }
import ./gauge { Gauge }
import ./help { Help }
import ./loading
import ./panel { Panel }
import ./rules/switch
import ./rules/session { Session }
import ./scene/stage { Stage }
import ./ticking

// A pot comes out only by being chosen, or by the rule for the switch.
claim never uses Session.take_pot except [choosing.choose, switch.take_pots]

view Page() {
  <main class="dark" on.keydown={help.run_shortcut(event)} on.keydown.escape={choosing.look_away()}>
    <header>
      <h1>"The Kiln Door Bricks"</h1>
      <p>"Can you get all twelve pots out whole, stacking as few bricks as you can?"</p>
    </header>
    <Stage/>
    <Gauge/>
    <Ending/>
    <Board/>
    <Controls/>
    <Panel/>
    <Help/>
  </main>
}
