// Steps and questions that the page tests share.
import test_tabs { BrowserTab, css }
import ./rules/vector { Vector, at }

// The corners of a path that's drawn on the stage.
pub fn points_of(tab: BrowserTab, selector: Str) -> List<Vector> {
  path = tab.attribute(css(selector), "d") else panic("{selector} isn't a path")
  numbers =
    path.replace("M", " ").replace("L", " ").words().list().filter_map(word => word.to_float())
  List.filled_by(numbers.size / 2, index => at(numbers[2 * index], numbers[2 * index + 1]))
}
