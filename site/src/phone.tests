// The layout on a phone.
import test_tabs { BrowserTab, css, role, wait }
import ./driver { Phone, go_to, open_phone, otis_hand, scroll_page, scroll_to_end, speech, stamp }
import ./rules/helpers { is_at }

with test_tabs

test "on a phone the page fits, and a finger can pose the children" {
  tab = open_phone((360, 740), "The queue")
  expect not tab.overflows_horizontally(css("html"))
  before = tab.bounding_box(css(".frame"))
  tab.finger_down(css(".room"), 46.0, -136.0)
  tab.finger_move(css(".room"), 4.0, -90.0)
  tab.finger_up()
  expect is_at(otis_hand(tab), 4.3, 90.0, within: 1.0) and tab.bounding_box(css(".frame")) == before
}

// It's wholly on the screen, and below whatever is pinned there.
fn is_in_view(tab: BrowserTab, target: Str, below: F64 = 0.0) -> Bool {
  box = tab.bounding_box(target)
  box.y >= below - 0.5 and box.y + box.height <= 844.5
}

fn picture_bottom(tab: BrowserTab) -> F64 {
  box = tab.bounding_box(css(".picture"))
  box.y + box.height
}

test "on a phone the picture stays in view, with every slider and the timeline" {
  set_time_limit(120s)
  title = each("The queue", "The greeting")
  tab = open_phone((390, 844), title)
  expect is_in_view(tab, css(".frame")) and not tab.overflows_horizontally(css("html"))
  if title == "The greeting" { expect is_in_view(tab, "Timeline") }

  tab.click(role(:tab, "Maud"))
  tab.type("Far knee", "10")
  scroll_to_end(tab)
  least = if title == "The greeting" { 410.0 } else { 440.0 }
  expect is_in_view(tab, css(".frame")) and tab.bounding_box(css(".frame")).height > least
  for target in [role(:tab, "Maud"), "Lean", "Far knee"] {
    expect is_in_view(tab, target, below: picture_bottom(tab))
  }

  if title == "The greeting" { expect is_in_view(tab, "Timeline") }

  // The button that takes the focus was behind the picture.
  tab.press_in("Lean", "home")
  wait(3s)
  expect is_in_view(tab, css(".frame")) and tab.is_focused("Climb back up")
  expect is_in_view(tab, "Climb back up", below: picture_bottom(tab))
}

fn open_at_sliders(phone: Phone, title: Str) -> BrowserTab {
  tab = open_phone(phone, title, is_touch_screen: true)
  tab.click(role(:tab, "Maud"))
  scroll_to_end(tab)
  tab
}

// They're all wholly on the screen, each below the one before.
fn expect_stacked(tab: BrowserTab, phone: Phone, selectors: [Str]) {
  var bottom = 0.0
  for selector in selectors {
    box = tab.bounding_box(css(selector))
    expect box.y >= bottom - 0.5 and box.x >= 0.0 and box.x + box.width <= F64(phone.0)
    bottom = box.y + box.height
  }

  expect bottom <= F64(phone.1)
}

test "on a phone, his bubble stays in view with the picture and the sliders, and for his verdict" {
  set_time_limit(180s)
  phone = each((390, 844), (390, 667), (360, 640))
  tab = open_at_sliders(phone, "The greeting")
  expect_stacked(tab, phone, [".speech", ".frame", ".timeline", ".crew"])
  tab.click("Face the banker")
  wait(4300ms)
  expect stamp(tab) == ["Irregular"]
  expect speech(tab) == "Forgive me, but your shoulders seem to be trying to leave."
  expect_stacked(tab, phone, [".speech", ".frame", ".timeline"])
}

fn expect_readable(tab: BrowserTab) {
  (bubble, words) = (tab.bounding_box(css(".speech")), tab.bounding_box(css(".speech > span")))
  expect words.y >= bubble.y and words.y + words.height <= bubble.y + bubble.height
}

test "on any upright phone, all that he says can be read, and the picture keeps still" {
  set_time_limit(180s)
  phone = each((320, 640), (360, 740), (430, 640), (430, 932))
  is_routine = each(false, true)
  tab = open_at_sliders(phone, if is_routine { "The getaway" } else { "The queue" })
  pinned = [".speech", ".frame"].list() + if is_routine { [".timeline"].list() } else { [] }
  picture = tab.bounding_box(css(".frame"))

  // Each change moves the worst place. At moment 11 he has one of his longest remarks.
  for (moment, degrees) in [(11, "-10"), (13, "10")] {
    if is_routine { go_to(tab, moment) } else { tab.type("Lean", degrees) }
    scroll_to_end(tab)
    expect speech(tab) == "…" and tab.bounding_box(css(".frame")) == picture
    wait(1s)
    expect speech(tab) != "…" and tab.bounding_box(css(".frame")) == picture
    expect_readable(tab)
    expect_stacked(tab, phone, pinned + [".crew"])
  }

  for _ in 0..3 {
    scroll_page(tab, -70.0)
    expect_stacked(tab, phone, pinned)
  }
}

test "the bubble and the picture are pinned from 576 pixels high, and scroll away below that" {
  set_time_limit(120s)
  expect_stacked(open_at_sliders((390, 576), "The greeting"), (390, 576), [".speech", ".frame"])
  tab = open_at_sliders((390, 575), "The greeting")
  for selector in [".speech", ".frame"] {
    box = tab.bounding_box(css(selector))
    expect box.y + box.height <= 0.0
  }
}
