import test_tabs { BrowserTab, css }
import ./helpers { go_to, line_up, open_game }
import ./rules/gardens { Garden }
import ./rules/shot { Shot }

with test_tabs

test "hedges, beds and the fountain are drawn where the balls meet them" {
  tab = open_game()
  expect tab.count(css(".court [transform='translate(105.0 105.0)'] > .cast-shadow[r='58']")) == 1
  go_to(tab, :fountain)
  expect tab.count(css(".court [transform='translate(350.0 280.0)'] > .stone[r='70']")) == 1
  go_to(tab, :maze)
  expect tab.count(css(".court .hedge[stroke-width='26']")) == 3
  expect tab.count(css(".court .hedge :not(.shadow)[points='500.0,380.0 500.0,170.0']")) == 1
}

fn expect_labels_on_grass(tab: BrowserTab) {
  (grass, labels) = (tab.bounding_box(css(".grass")), tab.bounding_boxes(css(".caption")))
  expect labels.size == 2 and not labels[0].overlaps(labels[1])
  for label in labels {
    expect grass.x <= label.x and label.x + label.width <= grass.x + grass.width
    expect grass.y <= label.y and label.y + label.height <= grass.y + grass.height
  }
}

test "both Drag labels are wholly on the lawn, in every garden and when a ring is off it" {
  set_time_limit(120s)
  tab = open_game(size: (each(1280, 390), 800))
  for garden in Garden.all {
    go_to(tab, garden)
    expect_labels_on_grass(tab)
  }

  for line in [0.0, 180.0, 270.0] {
    line_up(tab, Shot { line, aim: -45.0, strength: 100.0, follow_through: 0.0 })
    expect_labels_on_grass(tab)
  }
}
