// The bar under the picture.
import icons { Icon }
import ./bests
import ./choosing { Note }
import ./game
import ./keeping
import ./news { News }

pub view Controls() {
  <Note/>
  <div class="notices">
    <div class="unkept" role="status">
      if keeping.is_behind {
        <p>"Another tab has a newer wall, which reloading will open."</p>
      }
      if keeping.has_failed {
        <p>"This door isn't being kept, as the browser won't save it."</p>
      }
      if bests.has_failed {
        <p>"Your best result couldn't be saved, and may be lost when you leave."</p>
      }
    </div>
  </div>
  <div class="controls">
    <News/>
    <button class="primary" disabled={not game.can_rewind} on.click={game.rewind()}>
      <Icon name={icons.rewind}/>"Rewind"
    </button>
    <button class="ghost replay" disabled={not game.is_in_past} on.click={game.replay_or_pause()}>
      if game.playback == :replaying {
        <Icon name={icons.pause}/>"Pause"
      } else {
        <Icon name={icons.play}/>"Replay"
      }
    </button>
    <input
      type="range"
      aria-label="Time"
      min="0"
      max={game.last_frame}
      disabled={game.last_frame == 0}
      value={game.cursor}
      on.input={game.scrub(value)}
    />
  </div>
}
