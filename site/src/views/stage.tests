import test_tabs { css, open_tab }
import ../driver { go_to }

with test_tabs

test "in a routine the counter glides, and the props are those of the nearest pose" {
  tab = open_tab("/")
  tab.click("The signature")
  for (moment, distance) in [(0, 100), (5, 88), (10, 76), (15, 83), (20, 90)] {
    go_to(tab, moment)
    expect tab.attribute(css("g:has(> .slab)"), "transform") == "translate({distance} 0)"
  }

  for (moment, books, pens) in [
    (4, 0, 0), (5, 1, 0), (10, 1, 0), (14, 1, 0), (15, 0, 1), (20, 0, 1),
  ] {
    go_to(tab, moment)
    expect tab.count(css(".pages")) == books and tab.count(css(".fountain-pen")) == pens
  }
}
