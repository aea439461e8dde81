import test_tabs { BrowserTab, css, open_tab, role, wait }
import ./driver {
  gap, go_to, has_fallen, leave_and_return, named_places, on_show, open_greeting, set_sliders,
  speech, stamp,
}
import ./rules/rehearsals { sitting }

with test_tabs

const wave = "I believe your stomach just waved at me, sir."
const lunches = "A little full about your stomach. Still, we’ve all had large lunches."
const full_seat = "A little full about your seat. Still, we’ve all had large lunches."
const leaving = "Forgive me, but your shoulders seem to be trying to leave."
const waiting = "I am waiting for your hand, sir. Adults can usually reach."

fn set_shoulder(tab: BrowserTab, degrees: Int) { tab.type("Near shoulder", "{degrees}") }

// He has just begun the lunches, and Otis's sliders are showing.
fn begin_lunches() -> BrowserTab {
  tab = open_tab("/")
  tab.click(role(:tab, "Maud"))
  tab.type("Far shoulder", "-20")
  wait(2s)
  expect speech(tab) == wave and gap(tab) == "28 cm"
  tab.click(role(:tab, "Otis"))
  set_shoulder(tab, 25)
  tab
}

// What he's saying now stays up for just so long, and then gives way to `next`.
fn expect_wait(tab: BrowserTab, time: Duration, next: Str) {
  said = speech(tab)
  expect said != next
  always(() => speech(tab) == said, () => wait(time - 10ms))
  wait(20ms)
  expect speech(tab) == next
}

test "a new remark begins at once if a second has passed since the last" {
  tab = begin_lunches()
  expect gap(tab) == "12 cm" and speech(tab) == lunches
}

test "a remark waits for the rest of the second, though the ruler and his face don't" {
  tab = begin_lunches()
  wait(300ms)
  expect tab.count(css(".banker-doubtful")) == 1
  set_shoulder(tab, 50)
  expect gap(tab) == "24 cm" and tab.texts(css(".ruler text")) == ["24 cm"]
  expect tab.count(css(".banker-suspicious")) == 1 and tab.count(css(".reached")) == 0
  expect_wait(tab, 700ms, wave)

  // The next second counts from when he began, and not from the change.
  set_shoulder(tab, 25)
  expect_wait(tab, 990ms, lunches)
}

test "a remark that's out of date when the wait ends is never made" {
  tab = begin_lunches()
  always(
    () => speech(tab) == lunches,
    () => {
      wait(300ms)
      set_shoulder(tab, 50)
      wait(300ms)
      set_shoulder(tab, 20)
      wait(2400ms)
    },
  )
  expect gap(tab) == "9 cm"
}

test "the same words at another gap don't start the second again" {
  tab = begin_lunches()
  wait(300ms)
  set_shoulder(tab, 50)
  wait(300ms)
  set_shoulder(tab, 20)
  wait(500ms)
  set_shoulder(tab, 25)
  set_shoulder(tab, 50)
  expect speech(tab) == wave
}

test "further changes don't lengthen the wait" {
  tab = begin_lunches()
  for (degrees, centimeters) in [(50, 24), (45, 22), (40, 20)] {
    wait(300ms)
    set_shoulder(tab, degrees)
    expect gap(tab) == "{centimeters} cm"
  }

  expect_wait(tab, 100ms, wave)
}

test "when another place becomes the worst, he's silent for the rest of the second" {
  tab = begin_lunches()
  wait(300ms)
  set_shoulder(tab, -40)
  expect gap(tab) == "12 cm" and speech(tab) == "…"
  expect_wait(tab, 700ms, full_seat)
}

test "a verdict ends his silence at once" {
  tab = begin_lunches()
  wait(300ms)
  set_shoulder(tab, -40)
  wait(200ms)
  expect speech(tab) == "…"
  tab.click("Face the banker")
  expect speech(tab) == full_seat
}

test "he stays silent though the first place comes back, and the same words then get a new second" {
  tab = begin_lunches()
  wait(300ms)
  set_shoulder(tab, -40)
  wait(300ms)
  set_shoulder(tab, 25)
  expect speech(tab) == "…"
  expect_wait(tab, 400ms, lunches)
  wait(190ms)
  set_shoulder(tab, 50)
  expect_wait(tab, 800ms, wave)
}

test "all through the getaway, he names the place that the ring is on, or says nothing" {
  set_time_limit(120s)
  tab = open_tab("/")
  tab.click("The getaway")
  wait(2s)
  tab.click("Face the banker")
  wait(100ms)
  for moment in 0..=20 {
    expect on_show(tab) == moment
    named = named_places(tab).first() else speech(tab)
    expect named == match moment {
      0..=3 => "shoulders"
      4 => "hat"
      9 | 10 => "knees"
      14..=17 | 19 | 20 => "feet"
      else => "…"
    }

    wait(200ms)
  }

  expect stamp(tab) == ["Irregular"] and on_show(tab) == 0 and gap(tab) == "55 cm"
  expect speech(tab) == leaving
}

test "a verdict's remark doesn't wait, and starts the second again" {
  tab = begin_lunches()
  wait(300ms)
  set_shoulder(tab, 50)
  wait(200ms)
  tab.click("Face the banker")
  expect stamp(tab) == ["Irregular"] and speech(tab) == wave
  wait(100ms)
  tab.click("Try again")
  set_shoulder(tab, 25)
  expect_wait(tab, 900ms, lunches)
}

test "a verdict starts the second again even if its words are the same" {
  tab = begin_lunches()
  wait(2s)
  tab.click("Face the banker")
  expect stamp(tab) == ["Adult ★☆☆"] and speech(tab) == lunches
  set_shoulder(tab, 50)
  expect_wait(tab, 1s, wave)
}

test "a scene's first remark doesn't wait, and starts the second again" {
  tab = begin_lunches()
  wait(300ms)
  tab.click("The handshake")
  expect gap(tab) == "33 cm" and speech(tab) == waiting
  wait(300ms)
  tab.click("The queue")
  expect speech(tab) == lunches
  tab.click("Start over")
  tab.click("The queue")
  expect_wait(tab, 1s, wave)
}

test "a tumble silences him at once, and he speaks as soon as the children get up" {
  tab = open_tab("/")
  tab.click(role(:tab, "Maud"))
  tab.type("Lean", "70")
  wait(1790ms)
  expect not has_fallen(tab) and speech(tab) != "…"
  wait(20ms)
  expect has_fallen(tab) and speech(tab) == "…"
  tab.click(each("Climb back up", "Undo", "Start over"))
  expect speech(tab) == wave and gap(tab) == "28 cm"

  tab.type("Far shoulder", "-20")
  tab.click(role(:tab, "Otis"))
  set_shoulder(tab, 25)
  expect_wait(tab, 1s, lunches)
}

test "under reduced motion, a performance's verdict has its remark at once, and others wait" {
  set_time_limit(120s)
  tab = open_tab("/")
  tab.set_reduced_motion(true)
  tab.click("The signature")
  opening = speech(tab)
  wait(200ms)
  tab.click("Face the banker")
  expect stamp(tab) == ["Irregular"] and on_show(tab) == 20 and gap(tab) == "60 cm"
  expect speech(tab) == waiting
  go_to(tab, 0)
  expect speech(tab) == "…"
  expect_wait(tab, 1s, opening)
}

test "the getaway gets four new remarks while it plays, each on the moment that's showing" {
  set_time_limit(120s)
  tab = open_tab("/")
  tab.click("The getaway")
  tab.click("Face the banker")
  wait(100ms)
  var heard = List<(Int?, Text)>()
  for _ in 0..=21 {
    if heard.last()?.1 != speech(tab) { heard.push((on_show(tab), speech(tab))) }
    wait(200ms)
  }

  late_feet = "I can’t help noticing that your feet have not arrived."
  expect heard == [
    (some(0), leaving),
    (some(4), "…"),
    (some(5), leaving),
    (some(6), "…"),
    (some(10), "Impeccable. If pressed, I might mention your knees, but I shan’t be pressed."),
    (some(11), "…"),
    (some(15), late_feet),
    (some(18), "…"),
    (some(20), late_feet),
    (some(0), leaving),
  ]
}

test "a performance's tumble cuts a remark short, and getting up doesn't wait for its second" {
  set_time_limit(120s)
  tab = open_greeting()
  set_sliders(tab, sitting)
  leave_and_return(tab)
  opening = speech(tab)
  tab.click("Face the banker")
  wait(500ms)
  expect on_show(tab) == 2 and speech(tab) == "…"
  tab.click("Climb back up")
  risen = speech(tab)
  wait(2s)
  expect speech(tab) == risen and risen != opening
}
