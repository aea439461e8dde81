import test_tabs { css, open_tab, role }
import ../driver {
  go_to, lift_row, lit, open_greeting, point_at, point_at_lean, pull, tucked, waving,
}
import ../rules/vector { at }

with test_tabs

test "while Hint is on, the dot nearest a lump is lit and named" {
  tab = open_tab("/")
  expect lit(tab) == ["Otis’s near hand"] and tab.count(css(".pointing")) == 0
  pull(tab, waving, tucked)
  tab.hover(css("h1"))
  expect lit(tab) == ["Maud’s far hand"]
  tab.click("Hint")
  expect lit(tab).is_empty()
}

test "the hint's dot gives way to whatever is hovered or held" {
  tab = open_tab("/")
  point_at(tab, at(-34.0, 74.0))
  expect lit(tab) == ["Maud’s far hand"]
  lift_row(tab, :pip)
  tab.hover(css("h1"))
  expect lit(tab).is_empty()
  tab.click(role(:tab, "Pip"))
  point_at_lean(tab, 4.0)
  tab.pointer_down()
  expect lit(tab).is_empty()
  tab.pointer_up()
  expect lit(tab) == ["Otis’s near hand"]
}

test "nobody is blamed for a hollow, or between a routine's poses" {
  tab = open_greeting()
  tab.click("Hint")
  expect tab.count(css(".ruler.hollow")) == 0 and lit(tab).size == 1
  go_to(tab, 1)
  expect tab.count(css(".ruler.hollow")) == 0 and lit(tab).is_empty()
  go_to(tab, 10)
  expect tab.count(css(".ruler.hollow")) == 1 and lit(tab).is_empty()
}
