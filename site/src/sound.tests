import test_tabs { open_tab }

test "a refusal is a thud and a groan, and each star adds a higher chime" {
  expect tune(:refused).size == 2
  expect tune(:approved(3)).map(note => note.to) == [45.0, 528.0, 660.0, 792.0]
}

test "muting outlasts a reload" with test_tabs {
  tab = open_tab("/")
  tab.click("Mute")
  tab.reload()
  tab.click("Unmute")
  expect tab.is_visible("Mute")
}
