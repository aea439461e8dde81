import ./adult { Place }
import ./helpers { jiggled }
import ./moments { Cue }
import ./solutions { solved }
import ./rehearsals {
  Setting, arm_raised, finishing_touches, one_star, performed, sitting, two_stars,
  with_otis_in_sleeve, with_settings,
}

fn closing(routine: Routine, act: Act) -> (Verdict, Int, Int, Place?) {
  Outcome { verdict, moment } = performed(routine, act).outcome()
  glimpse = Glimpse(routine, act, moment)
  (verdict, moment, glimpse.centimeters(), glimpse.finding?.place)
}

test "each routine is refused as it opens" {
  expect closing(:greeting, routines.opening()) == (:refused, 20, 55, some(:shoulders))
  expect closing(:signature, routines.opening()) == (:refused, 20, 60, some(:hand))
  expect closing(:getaway, routines.opening()) == (:refused, 0, 55, some(:shoulders))
}

test "three good poses are judged by the worst moment between them" {
  act = with_otis_in_sleeve(one_star)
  expect Cue.all.all(cue => Glimpse(:greeting, act, cue.moment).centimeters() <= 9)
  expect closing(:greeting, act) == (:approved(1), 14, 14, some(:hand))
}

test "of two gaps that read the same, the wider is judged" {
  act = with_otis_in_sleeve(one_star + two_stars)
  earlier = Glimpse(:greeting, act, 4)
  expect earlier.centimeters() == 11 and earlier.finding?.place == Place.stomach
  expect closing(:greeting, act) == (:approved(2), 15, 11, some(:hand))
}

test "a closer pose can make a worse routine" {
  act = with_otis_in_sleeve(one_star + two_stars + arm_raised)
  expect Glimpse(:greeting, act, 0).centimeters() == 6
  expect closing(:greeting, act) == (:refused, 7, 22, some(:stomach))
}

test "three poses that stand can tumble on the way" {
  act = with_settings(routines.opening(), sitting)
  expect Cue.all.all(cue => Glimpse(:greeting, act, cue.moment).is_steady)
  performance = performed(:greeting, act)
  expect performance.outcome() == Outcome { verdict: :tumbled, moment: 2 }
  expect performance.played.size == 3
}

test "of gaps that are exactly as wide, the earliest is judged" {
  // Maud's foot sticks out in front until the handshake, while the adult's legs stay where they
  // are.
  kick: List<Setting> = [(:start, :bottom, :far_hip, 30), (:middle, :bottom, :far_hip, 30)]
  performance = performed(:greeting, with_otis_in_sleeve(one_star + two_stars + kick))
  expect performance.played[10].squared_gap() == performance.played[0].squared_gap()
  expect performance.outcome() == Outcome { verdict: :refused, moment: 0 }
}

test "a routine that nearly fits gets the stars of its worst moment" (seed: Int) {
  set_time_limit(120s)
  var act = with_otis_in_sleeve(one_star + two_stars)
  cue = Cue.all[seed.floor_mod(3)]
  act.set(cue, jiggled(act.stack(cue), seed))
  glimpses = List.filled_by(21, moment => Glimpse(:greeting, act, moment))
  widest = glimpses.map(glimpse => glimpse.centimeters()).max() else panic("there are 21")
  Outcome { verdict, moment } = performed(:greeting, act).outcome()
  if glimpses.find_where(glimpse => not glimpse.is_steady) is some(first) {
    expect verdict == :tumbled and moment == first
  } else {
    expect verdict.stars() == [9, 12, 15].count(limit => widest <= limit)
    expect glimpses[moment].centimeters() == widest
  }
}

test "each routine can be won with three stars, though not just by its scenes' own answers" {
  routine = each(Routine.all)

  // As the hints say, Otis has the near sleeve, and is on top for the signature.
  cast = solved(if routine == :signature { :oath } else { :handshake })
  var act = Act(cast)
  for cue in Cue.all { act.set(cue, cast.posed_like(solved(routine.scene(cue)))) }
  expect closing(routine, act).0 == :refused
  expect closing(routine, with_settings(act, finishing_touches(routine))).0 == :approved(3)
}
