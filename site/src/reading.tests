// Reads the picture back, for the page tests.
import test_tabs { BrowserTab, css }

// This has an item for each brick, in the order of their numbers.
pub fn placements(tab: BrowserTab) -> List<Text> { of_each_brick(tab, "", "transform") }

fn of_each_brick(tab: BrowserTab, part: Str, name: Str) -> List<Text> {
  List.filled_by(tab.count(css(".brick")), i => {
    tab.attribute(css(".brick[data-number='{i + 1}'] {part}".trim()), name)
      else panic("it lacks that attribute")
  })
}

pub fn count_in_pit(tab: BrowserTab) -> Int { tab.count(css(".pit .brick")) }
