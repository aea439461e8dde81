import ./anatomy { could_be_called }
import ./routines { Routine }
import ./scenes { Scene }
import ./silhouette { Silhouette }

fn expect_fitting_names(posture: Posture) {
  adult = Adult(posture)
  named = Silhouette(adult.outfit).edge.map(each => {
    (adult.place_at(each.garment, each.dot.point()), each.dot.point())
  })

  expect named.filter(((place, point)) => not could_be_called(place, point, posture)) == []
}

test "in every scene, each dot of the adult's outline has a name that fits it" {
  expect_fitting_names(each(Scene.all).posture())
}

test "at every moment, each dot of the adult's outline has a name that fits it" {
  expect_fitting_names(each(Routine.all).posture(each(0..=20)))
}

// The coat's outline starts at its highest point, and runs down the back and up the front.
test "in every scene, the coat's parts follow each other down the back and up the front" {
  adult = Adult(each(Scene.all).posture())
  var places = List<Place>()
  for point in adult.outfit.coat.dotted(1.0) {
    place = adult.place_at(:coat, point)
    if places.last() != place { places.push(place) }
  }

  if places.first() == places.last() { _ = places.pop() }
  start = places.find(:shoulders) else panic("he has shoulders")
  expect places[start..].list() + places[..start].list()
    == [:shoulders, :back, :seat, :knees, :hem, :knees, :stomach, :chest]
}
