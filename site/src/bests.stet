// Keeps the best result at each door. Every result that was a best has a key of its own, and none
// is ever replaced or removed. So even two tabs that save at once can't make a best worse.
import json { Json }
import page
import storage
import ./game
import ./rules/score as scores { Score }

data Record { door: Int, score: Score }
Record is Json { is_saved = true }

// Unlike `:local`, this outlasts a browser that's killed.
const area = page.StorageArea.unsent
const prefix = "best/"

pub var best: Score? = none

// The best that the result on show has just beaten, until another tab beats that in turn.
pub live beaten: Score? = if @best == @reached { @former_best } else { none }
var former_best: Score? = none

// These count for as long as the page is open, and are tried again.
var unsaved: List<Record> = []
pub live has_failed = not @unsaved.is_empty()

live other_tabs = storage.watch(prefix, on.outside_change: read_best())
live reached = game.firing.score

fn read_best() {
  stored = Storage.keys(area)
    .filter(key => key.starts_with("{prefix}{game.door}/"))
    .filter_map(key => json.try_decode<Record>(try Storage.get(area, key)))
  @best = scores.best_of((stored + @unsaved).filter(it => it.door == game.door).map(it => it.score))
}

task note_result {
  restart on game.door, @reached

  read_best()
  @former_best = none
  score = @reached else return
  if @best is some(before) and not score.beats(before) { return }
  @former_best = @best
  @unsaved.push(Record { door: game.door, score })
  save()
  read_best()
}

fn save() {
  for it in copy @unsaved {
    key = "{prefix}{it.door}/{it.score.pots}/{it.score.bricks}"
    if Storage.set(area, key, json.encode(it)) { @unsaved.retain(other => other != it) }
  }
}

task save_later {
  run while @has_failed

  loop {
    await sleep(2s)
    save()
  }
}
