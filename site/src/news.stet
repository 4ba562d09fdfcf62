// The line of news under the picture.
import ./game
import ./rules/news

// News of more characters than these is set a step smaller.
const most_in_short = 80
const most_in_long = 135

// news.css gives each of these its size of type.
type Length = short | long | longest

fn length_of(words: Str) -> Length {
  if words.size <= most_in_short {
    :short
  } else if words.size <= most_in_long {
    :long
  } else {
    :longest
  }
}

expect [80, 81, 135, 136].map(size => length_of("a".repeat(size)))
  == [:short, :long, :long, :longest]

live text: Text = if game.is_frozen_in_motion {
  "Time is paused. Press Replay, or pull a brick from here."
} else {
  news.of(
    game.session.past,
    shows_every_pot: game.pots_in_view.size == game.firing.pots.size,
    marked: game.ways_out.count(it => it is not none),
  )
}

task show_from_its_top {
  restart on @text

  Window.scroll("news", 0, 0)
}

pub view News() {
  <p id="news" class="news news-{length_of(@text).name}" role="status"><span>{@text}</span></p>
}
