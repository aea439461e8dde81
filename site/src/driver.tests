// Steps and questions that the page tests share.
import test_tabs { BrowserTab, css, open_blank_tab, open_tab, role, wait }
import ./rules/children { Child }
import ./rules/handles { Handle }
import ./rules/rehearsals { Setting }
import ./rules/scenes { Scene }
import ./rules/shape { Shape }
import ./rules/skeleton { Skeleton }
import ./rules/solutions { moves }
import ./rules/stack { Stack, Tier }
import ./rules/vector { Vector, at }

// The corners of a path that's drawn on the stage.
pub fn points_of(tab: BrowserTab, selector: Str) -> List<Vector> {
  path = tab.attribute(css(selector), "d") else panic("{selector} isn't a path")
  numbers =
    path.replace("M", " ").replace("L", " ").words().list().filter_map(word => word.to_float())
  List.filled_by(numbers.size / 2, index => at(numbers[2 * index], numbers[2 * index + 1]))
}

// The stage's own coordinates have y pointing down.
pub fn point_at(tab: BrowserTab, point: Vector) {
  tab.point_at(role(:img, "The bank"), point.x, -point.y)
}

pub fn pull(tab: BrowserTab, from: Vector, to: Vector) {
  point_at(tab, from)
  tab.pointer_down()
  point_at(tab, to)
  tab.pointer_up()
}

// A point on the Lean slider, which runs from -80° to 80°.
pub fn on_lean(tab: BrowserTab, degrees: F64) -> Vector {
  box = tab.bounding_box("Lean")
  at(box.width * (degrees + 80.0) / 160.0, box.height / 2.0)
}

pub fn point_at_lean(tab: BrowserTab, degrees: F64) {
  spot = on_lean(tab, degrees)
  tab.point_at("Lean", spot.x, spot.y)
}

pub fn lean_and_hips(tab: BrowserTab) -> List<Text> {
  ["Lean", "Near hip", "Far hip"].map(slider => tab.value(slider))
}

// Where Otis's near hand starts.
pub const waving = at(46.3, 136.0)

// Where it's out of sight.
pub const tucked = at(4.0, 90.0)

pub fn otis_arm(tab: BrowserTab) -> List<Vector> {
  points_of(tab, ".near-arm.child-otis .arm .paint")
}

pub fn otis_hand(tab: BrowserTab) -> Vector { otis_arm(tab)[2] }

pub fn is_waving(tab: BrowserTab) -> Bool { otis_hand(tab).distance_to(waving) < 0.01 }

// Picks up a child's row and moves it by the keys, without putting it down.
pub fn lift_row(tab: BrowserTab, child: Child, up_by: Int = 0) {
  tab.press_in("Move {child.title}", "space")
  for _ in 0..up_by.abs() {
    tab.press(if up_by > 0 { "up" } else { "down" })
  }
}

pub fn move_row(tab: BrowserTab, child: Child, up_by: Int) {
  lift_row(tab, child, up_by: up_by)
  tab.press("space")
}

// Makes the moves that win a scene, from its opening pose, with the pointer and the controls.
pub fn solve(tab: BrowserTab, scene: Scene) {
  var stack = scene.opening()
  for move in moves(scene) {
    match move {
      :pull(tier, part, x, y) =>
        pull(tab, Handle { tier, part }.position(Skeleton(stack)), at(x, y))
      :sleeve(side, child) => tab.click("{child.title} in the {side.name} sleeve")
      :seat(child, tier) => move_row(tab, child, up_by: Int(tier) - Int(stack.tier_of(child)))
    }

    stack = move.made_on(stack)
  }
}

pub fn open_greeting() -> BrowserTab {
  tab = open_tab("/")
  tab.click("The greeting")
  tab
}

// The window's width and height.
pub type Phone = (Int, Int)

// A finger works either way, but the tabs and buttons are taller on a touch screen.
pub fn open_phone(phone: Phone, title: Str, is_touch_screen: Bool = false) -> BrowserTab {
  tab = open_blank_tab()
  if is_touch_screen { tab.add_touch_screen() }
  tab.visit("/")
  tab.resize(phone.0, phone.1)
  tab.click(title)
  tab
}

pub fn scroll_page(tab: BrowserTab, down_by: F64) { tab.scroll_by(css("html"), 0.0, down_by) }
pub fn scroll_to_end(tab: BrowserTab) { scroll_page(tab, 2000.0) }

pub fn leave_and_return(tab: BrowserTab, by_way_of: Str = "The queue") {
  title = heading(tab)
  tab.click(by_way_of)
  tab.click(title)
}

pub fn fall_and_climb_back(tab: BrowserTab) {
  wait(2s)
  expect has_fallen(tab)
  tab.click("Climb back up")
}

pub fn go_to(tab: BrowserTab, moment: Int) { tab.type("Timeline", "{moment}") }
pub fn on_show(tab: BrowserTab) -> Int? { tab.value("Timeline").to_int() }

// Sets a routine's sliders, while the children are in the order that they start in.
pub fn set_sliders(tab: BrowserTab, settings: [Setting]) {
  var chosen: Tier? = none
  for (cue, tier, joint, degrees) in settings {
    if on_show(tab) != cue.moment { go_to(tab, cue.moment) }
    if chosen != tier { tab.click(role(:tab, Stack().child(tier).title)) }
    chosen = tier
    words = joint.name.replace("_", " ")
    label = if tier != :bottom and joint == :near_hip {
      "Hips"
    } else {
      words[..1].upper_ascii() + words[1..]
    }

    tab.type(label, "{degrees}")
  }
}

pub fn coat(tab: BrowserTab) -> Text? { tab.attribute(css(".cloth-coat"), "d") }

// A silhouette has a path for each of `Outfit.pieces`, and the coat is the eighth.
pub fn coat_in(tab: BrowserTab, silhouette: Str) -> Text {
  tab.attribute(css("{silhouette} path:nth-child(8)"), "d") else panic("{silhouette} has no coat")
}

pub fn is_under_coat(tab: BrowserTab, point: Vector) -> Bool {
  Shape(points_of(tab, ".stage .cloth-coat")).contains(point)
}

pub fn dotted_line(tab: BrowserTab) -> Text? { tab.attribute(css(".dotted"), "d") }
pub fn heading(tab: BrowserTab) -> Text { tab.texts(css("h2")).join("") }
pub fn speech(tab: BrowserTab) -> Text { tab.texts(css(".speech")).join("") }
pub fn named_places(tab: BrowserTab) -> List<Text> { tab.texts(css(".speech strong")) }
pub fn stamp(tab: BrowserTab) -> List<Text> { tab.texts(css(".stamp")) }
pub fn lit(tab: BrowserTab) -> List<Text> { tab.texts(css(".lit text")) }
pub fn top_down(tab: BrowserTab) -> List<Text> { tab.texts(css(".who b")) }
pub fn mark_count(tab: BrowserTab) -> Int { tab.count(css(".mark")) }
pub fn gap(tab: BrowserTab) -> Text { tab.texts(css(".gap b")).join("") }
pub fn gauge(tab: BrowserTab) -> List<Text> { tab.texts(css(".plumb text")) }
pub fn has_fallen(tab: BrowserTab) -> Bool { tab.count(css(".faller")) == 3 }

pub fn earned(tab: BrowserTab, list: Str = "Scenes") -> List<Int> {
  tab.texts(css("[aria-label={list}] .stars")).map(stars => stars.split_text("★").list().size - 1)
}

pub const progress_key = "three-children-one-coat.progress"

pub fn open_saved(saved: Str) -> BrowserTab {
  tab = open_blank_tab()
  tab.store(:local, progress_key, saved)
  tab.visit("/")
  tab
}
