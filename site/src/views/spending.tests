import test_tabs { css }
import ../helpers { choose, open_example }

with test_tabs

test "each product shows its spending and its seats, now and as recommended" {
  tab = open_example()
  tab.resize(1440, 900)
  expect tab.texts(css("#spending .line:not(.muted, .chart-head)")) == [
    "All Access $990 $990 → $0 1 → 0",
    "Office Suite $180 $360 → $540 2 → 3",
    "Press Pack $480 $0 → $480 0 → 1",
    "Studio Suite $590 $1,180 → $590 2 → 1",
    "Quill $90 $180 → $180 2 → 2",
    "Tally $110 $110 → $0 1 → 0",
    "Podium $80 $0 → $80 0 → 1",
    "Flowline $150 $0 → $150 0 → 1",
    "Gantry $240 $240 → $0 1 → 0",
  ]
  expect tab.attribute(css("#spending-pitch_kit .dots"), "aria-label")
    == "Podium, Flowline, Stencil"
}

test "the bars follow the selection, and share one scale" {
  tab = open_example()
  choose(tab, "Finance")
  expect tab.attribute(css("#spending-office_suite .current"), "style") == "width: 50%;"
  expect tab.attribute(css("#spending-office_suite .used"), "style") == "width: 100%;"
  expect tab.attribute(css("#spending-quill .current"), "style") == "width: 25%;"
  expect tab.attribute(css("#spending-all_access .current"), "style") == "width: 0%;"
}
