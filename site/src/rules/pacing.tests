import ./adult { Place }

fn about(place: Place, closing: Str = ".") -> Remark {
  Remark { opening: "Mind your", place, closing }
}

fn posing(place: Place?, closing: Str = ".") -> Sight {
  Sight { visit: 0, ruling: none, remark: place.map(worst => about(worst, closing)) }
}

test "a new remark waits for exactly the rest of the second" {
  start = Clock.monotonic()
  var speaker = Speaker(posing(:hat), start)
  speaker.look(posing(:hat, "!"), start + 999ms)
  expect speaker.saying == about(:hat) and speaker.is_behind()
  expect speaker.time_to_wait(start + 999ms) == 1ms
  speaker.look(posing(:arm), start + 1s)
  expect speaker.saying == about(:arm) and not speaker.is_behind()
}

test "silence isn't a remark, so it neither waits nor makes the last one new" {
  start = Clock.monotonic()
  var speaker = Speaker(posing(:hat), start)
  speaker.look(posing(none), start + 100ms)
  expect speaker.saying is none
  speaker.look(posing(:hat, "!"), start + 200ms)
  expect speaker.saying is none and speaker.is_behind()
  speaker.look(posing(:hat), start + 300ms)
  expect speaker.saying == about(:hat) and speaker.time_to_wait(start + 300ms) == 700ms
}

// With only three places, a remark often comes back while another is waiting.
table Lump | place: Place | closing: Str {
  high     | :hat         | "."
  middle   | :stomach     | "."
  bulging  | :stomach     | "!"
  low      | :hem         | "."
}

fn Lump.remark(self) -> Remark { about(@place, @closing) }

type Step = pause | bend(Lump) | open(Lump) | face(Lump) | try_again | tumble
type Tenths = Int where 0 <= it <= 12

test "he keeps the pace of a model that counts down tenths of a second" (steps: [(Step, Tenths)]) {
  var now = Clock.monotonic(), sight = posing(:hat)
  var speaker = Speaker(sight, now)
  var said = sight.remark, left = 10, is_hushed = false
  for (step, tenths) in steps {
    was_fallen = sight.ruling is some(:tumbled)
    var is_urgent = was_fallen
    match step {
      :pause => {}
      :bend(lump) => sight = Sight { ..sight, ruling: none, remark: lump.remark() }
      :open(lump) => {
        sight = Sight { visit: sight.visit + 1, ruling: none, remark: lump.remark() }
        is_urgent = true
      }
      :face(lump) => if sight.ruling is none {
        sight = Sight { ..sight, ruling: :refused, remark: lump.remark() }
        is_urgent = true
      }
      :try_again => sight.ruling = none
      :tumble => sight.ruling = :tumbled
    }

    is_fallen = sight.ruling is some(:tumbled)
    speaker.look(sight, now)
    for tenth in 0..=tenths {
      if tenth > 0 {
        now += 100ms
        if left > 0 { left -= 1 }
        if speaker.is_behind() and speaker.time_to_wait(now) == 0s { speaker.look(sight, now) }
      }

      if said?.place != sight.remark?.place { is_hushed = true }
      has_news = is_hushed or said != sight.remark
      if not is_fallen and ((tenth == 0 and is_urgent) or (left == 0 and has_news)) {
        (said, left, is_hushed) = (sight.remark, 10, false)
      }

      expect speaker.saying == if is_fallen or is_hushed { none } else { said }
    }
  }
}
