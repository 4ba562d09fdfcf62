// Says what the chosen brick carries, and how hard it will be to pull.
import ./game
import ./input
import ./rules/pull

pub view Gauge() {
  index = input.chosen else return
  grip = game.wall.grip_on(index)
  feel = pull.feel_of(grip)

  <div class="gauge feel-{feel.name}">
    <p aria-live="polite"><b>"Brick {index + 1}"</b>" "<strong>{feel.label}</strong></p>
    <p class="figures">
      "Carries {kilograms(game.wall.load_on(index).carried)}, and takes {kilograms(F64(grip) / 1000.0)} to pull"
    </p>
  </div>
}

fn kilograms(weight: F64) -> Text { "{weight.to_fixed(if weight < 9.95 { 1 } else { 0 })} kg" }

expect [0.0, 2.84, 9.96, 74.4].map(kilograms) == ["0.0 kg", "2.8 kg", "10 kg", "74 kg"]
