import test_tabs { BrowserTab, css, open_tab }
import ./rules/laying { lay_wall }

with test_tabs

test "the page opens on a door of numbered bricks" {
  tab = open_tab("/")
  expect tab.texts(css(".doorway .brick")) == List.filled_by(76, i => "{i + 1}")
}

// Adds up the strands that end in the sill, going by their widths alone.
fn weight_drawn_on_sill(tab: BrowserTab) -> F64 {
  var total = 0.0
  for band in 1..=20 {
    path = tab.attribute(css(".glow .core[stroke-width='{F64(band) / 16.0}']"), "d") else ""
    for strand in path.split('M') {
      if strand.cut_last(' ').1?.to_float() is some(y) and y > 1.0 {
        total += F64(band * band) / 4.0
      }
    }
  }

  total
}

test "the lines that reach the sill add up to the weight of the door" {
  weight = lay_wall(1).bricks.sum(it => it.identity.solid.mass)

  // Widths come in steps, so they give a force only roughly.
  expect weight_drawn_on_sill(open_tab("/")).is_near(weight, weight * 0.05)
}
