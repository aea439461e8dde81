import test_tabs { BrowserTab, css, open_tab, role }
import ../driver { is_under_coat, is_waving, move_row, otis_hand, points_of, top_down, waving }
import ../rules/helpers { is_at }
import ../rules/shape { Shape }

with test_tabs

fn is_gloved(tab: BrowserTab) -> Bool {
  Shape(points_of(tab, ".cloth-hat + .cloth-glove")).contains(otis_hand(tab))
}

test "giving Otis the near sleeve takes it from Pip, and lets his arm out of the coat" {
  tab = open_tab("/")
  expect not is_gloved(tab) and tab.is_checked("Pip in the near sleeve")
  tab.click("Otis in the near sleeve")
  expect is_gloved(tab) and not is_under_coat(tab, waving)
  expect not tab.is_checked("Pip in the near sleeve") and tab.is_checked("Pip in the far sleeve")
  tab.click("Undo")
  expect not is_gloved(tab) and tab.is_checked("Pip in the near sleeve")
  expect not tab.is_checked("Otis in the near sleeve")
}

test "restacking the list restacks the children" {
  tab = open_tab("/")
  expect top_down(tab) == ["Pip", "Otis", "Maud"]
  move_row(tab, :maud, up_by: 2)
  expect top_down(tab) == ["Maud", "Pip", "Otis"]

  // Maud's shoulders are now at 5 + 46 + 32 + 7 + 27 + 7 + 36, less a little for her lean of 4°.
  expect is_at(points_of(tab, ".near-arm.child-maud .arm .paint")[0], -1.49, 159.91)
}

test "sliders show a child's angles, bend them, and can be undone" {
  tab = open_tab("/")
  tab.click(role(:tab, "Otis"))
  expect tab.texts(css("output")) == ["0°", "75°", "30°", "-8°", "5°", "40°", "55°"]
  tab.type("Near shoulder", "0")
  tab.type("Near elbow", "90")
  expect is_at(otis_hand(tab), 23.0, 111.0)
  tab.click("Undo")
  expect tab.value("Near elbow") == "30" and tab.value("Near shoulder") == "0"
  tab.click("Undo")
  expect is_waving(tab)
}

test "only the bottom child's legs have sliders of their own, and they stay put when she leans" {
  tab = open_tab("/")
  tab.click(role(:tab, "Maud"))
  tab.type("Lean", "10")
  expect tab.value("Far hip") == "10" and tab.value("Near hip") == "10"
  tab.click(role(:tab, "Pip"))
  expect not tab.is_visible("Far hip") and tab.is_visible("Hips")
}
