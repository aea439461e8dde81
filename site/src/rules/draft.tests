import ./children { Child }
import ./pose { Joint }
import ./stack { Tier }

// Some of these topple a pose in any order, and some only with a heavier child on top.
table Tweak | tier: Tier | joint: Joint | degrees: Int {
  upright   | :bottom    | :lean        | 0
  backward  | :bottom    | :lean        | -40
  further   | :bottom    | :lean        | -45
  bow       | :middle    | :lean        | 36
  nod       | :top       | :lean        | 67
  wave      | :top       | :near_elbow  | 90
}

type Play =
  | tweak(Tweak)
  | seat_on_top(Child)
  | sleeve(Child)
  | go_to(Cue)
  | start_over
  | undo
  | climb

fn Play.made_on(self, take act: Act, shown: Cue) -> Act {
  var stack = act.stack(shown)
  match self {
    :tweak(tweak) => stack.turn(tweak.tier, tweak.joint, tweak.degrees)
    :seat_on_top(child) => stack.seat(child, :top)
    :sleeve(child) => stack.put_in_sleeve(:near, child)
    :start_over => return greeting.opening()
    else => {}
  }

  act.set(shown, stack)
  act
}

const greeting = Level.moving(:greeting)

fn others(act: Act, cue: Cue) -> List<Stack> {
  Cue.all.filter(each => each != cue).map(each => act.stack(each))
}

// `latest` is the last change, and the pose that it was made on, unless it's been undone.
fn expect_fair_climb(fell: Draft, fallen: Cue, latest: (Play, Cue)?) {
  var draft = copy fell
  draft.climb_back(fallen)
  risen = copy draft.act
  expect greeting.stands(risen.stack(fallen))

  // If one change gives it all back, then that change is all that was taken.
  if latest is some((play, shown)) and play.made_on(risen, shown) == fell.act { return }

  expect others(risen, fallen) == others(fell.act, fallen)
  draft.step_back()
  expect draft.act == fell.act
}

test "getting up takes back just the move that toppled a pose, or loses nothing" (plays: [Play]) {
  var draft = Draft(greeting, greeting.opening()), shown = Cue.middle
  var latest: (Play, Cue)? = none
  for play in plays {
    before = copy draft.act
    match play {
      :go_to(cue) => shown = cue
      :undo => draft.step_back()
      :climb => if not greeting.stands(before.stack(shown)) { draft.climb_back(shown) }
      else => draft.change(play.made_on(before, shown), shown)
    }

    if draft.act != before {
      latest = if play is :undo | :climb { none } else { (play, shown) }
    }

    for cue in Cue.all {
      if not greeting.stands(draft.act.stack(cue)) { expect_fair_climb(draft, cue, latest) }
    }
  }
}
