import ./gaps { Difference, Dot, Gap, Millimeters }

fn said_of(place: Place, is_lump: Bool, width: Millimeters, standard: Standard = :still) -> Text {
  gap = Gap { stray: Dot { x: width, y: 0 }, nearest: Dot { x: 0, y: 0 } }
  difference = if is_lump { Difference.lump(gap) } else { Difference.hollow(gap) }
  remark_on(Finding { place, difference }, standard).phrases().join("")
}

test "every remark names its own place, and no other" {
  place = each(Place.all)
  said = said_of(place, each(true, false), each(0, 90, 400))
  words = said.replace(",", "").replace(".", "").replace("?", "").words().list()
  expect Place.all.filter(other => words.has(other.name)) == [place]
}

test "the banker softens just where he starts to approve" {
  expect said_of(:stomach, true, 125) == "I believe your stomach just waved at me, sir."
  expect said_of(:stomach, false, 125) == "No man of means has so little stomach. Have you eaten?"
  expect said_of(:stomach, true, 124).starts_with("A little full about your stomach.")
  expect said_of(:stomach, false, 65).starts_with("A little slack about your stomach.")
  expect said_of(:stomach, false, 64).starts_with("Impeccable.")
}

test "in motion, he softens 3 cm sooner" {
  expect said_of(:stomach, true, 155, :moving) == "I believe your stomach just waved at me, sir."
  expect said_of(:stomach, true, 154, :moving).starts_with("A little full about your stomach.")
  expect said_of(:stomach, false, 95, :moving).starts_with("A little slack about your stomach.")
  expect said_of(:stomach, false, 94, :moving).starts_with("Impeccable.")
}
