// Lays the door that the address names, and loads what the browser kept of it.
import ./address
import ./game
import ./keeping
import ./save_times

const longest_wait = 5s

task follow_address {
  restart on address.door

  if game.door == address.door { return }
  save_times.on_leaving()
  game.begin_loading(address.door)
}

task load_door {
  run while game.is_loading
  restart on game.door

  game.finish_loading(await keeping.load(game.door, game.wall.value))
}

// Storage that never answers mustn't stop the toy.
task give_up {
  run while game.is_loading
  restart on game.door

  await sleep(longest_wait)
  keeping.give_up()
  game.finish_loading(none)
}
