// Reads the picture back, for the page tests.
import test_tabs { BoundingBox, BrowserTab, css }
import ./physics/vector { Vector }

// Each of these has an item for each brick, in the order of their numbers.
pub fn placements(tab: BrowserTab) -> List<Text> { of_each_brick(tab, "", "transform") }
pub fn outlines(tab: BrowserTab) -> List<Text> { of_each_brick(tab, ".clay", "d") }
pub fn colors(tab: BrowserTab) -> List<Text> { of_each_brick(tab, ".clay", "fill") }
pub fn specks(tab: BrowserTab) -> List<Text> { of_each_brick(tab, ".specks", "d") }

fn of_each_brick(tab: BrowserTab, part: Str, name: Str) -> List<Text> {
  List.filled_by(tab.count(css(".brick")), i => {
    tab.attribute(css(".brick[data-number='{i + 1}'] {part}".trim()), name)
      else panic("it lacks that attribute")
  })
}

pub fn count_in_pit(tab: BrowserTab) -> Int { tab.count(css(".pit .brick")) }

// All the points that are named in a path of lines and curves.
pub fn points_in(path: Str) -> List<Vector> {
  spaced = path.replace("M", " ").replace("L", " ").replace("Q", " ").replace("Z", " ")
  numbers = spaced.split(' ')
    .list()
    .filter(it => it != "")
    .map(it => it.to_float() else panic("it isn't a number"))
  List.filled_by(numbers.size / 2, i => Vector(numbers[2 * i], numbers[2 * i + 1]))
}

// The bricks that are in the door, stacked and in the pit.
pub fn tally(tab: BrowserTab) -> Text { tab.texts(css(".tally dd")).join(" ") }

// The pots that are out, broken and still inside.
pub fn pot_tally(tab: BrowserTab) -> Text { tab.texts(css(".pot-tally dd")).join(" ") }

pub fn marked_pots(tab: BrowserTab) -> List<Text> { tab.texts(css(".pots .marked")) }

// An element's box, measured from the corner of the page and not of the window.
pub fn box_on_page(tab: BrowserTab, selector: Str) -> BoundingBox {
  box = tab.bounding_box(css(selector))
  BoundingBox { ..box, y: box.y - tab.bounding_box(css("main")).y }
}
