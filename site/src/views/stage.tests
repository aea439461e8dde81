// The layout on an upright phone.
import test_tabs { BrowserTab, css, open_tab, role, wait }
import ../driver { speech, stamp }

with test_tabs

// The window's width and height.
type Phone = (Int, Int)

fn open_at_sliders(phone: Phone, title: Str) -> BrowserTab {
  tab = open_tab("/")
  tab.resize(phone.0, phone.1)
  tab.click(title)
  tab.click(role(:tab, "Maud"))
  tab.scroll_by(css("html"), 0.0, 2000.0)
  tab
}

// They're all wholly on the screen, each below the one before.
fn expect_stacked(tab: BrowserTab, phone: Phone, selectors: [Str]) {
  var bottom = 0.0
  for selector in selectors {
    box = tab.bounding_box(css(selector))
    expect box.y >= bottom - 0.5 and box.x >= 0.0 and box.x + box.width <= F64(phone.0)
    bottom = box.y + box.height
  }

  expect bottom <= F64(phone.1)
}

test "on a phone, his bubble stays in view with the picture and the sliders, and for his verdict" {
  set_time_limit(180s)
  phone = each((390, 844), (390, 667), (360, 640))
  tab = open_at_sliders(phone, "The greeting")
  expect_stacked(tab, phone, [".speech", ".frame", ".timeline", ".crew"])
  tab.click("Face the banker")
  wait(4300ms)
  expect stamp(tab) == ["Irregular"]
  expect speech(tab) == "Forgive me, but your shoulders seem to be trying to leave."
  expect_stacked(tab, phone, [".speech", ".frame", ".timeline"])
}
