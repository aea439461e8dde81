import ./children { Child }
import ./pose { Joint }
import ./stack { Tier }

// Some of these topple a pose in any order, and some only with a heavier child on top.
table Tweak | tier: Tier | joint: Joint | degrees: Int {
  upright   | :bottom    | :lean        | 0
  backward  | :bottom    | :lean        | -40
  further   | :bottom    | :lean        | -45
  bow       | :middle    | :lean        | 36
  nod       | :top       | :lean        | 67
  wave      | :top       | :near_elbow  | 90
}

type Play =
  | tweak(Tweak)
  | seat_on_top(Child)
  | sleeve(Child)
  | go_to(Cue)
  | start_over
  | undo
  | climb
  | come_back

fn Play.made_on(self, take act: Act, shown: Cue) -> Act {
  var stack = act.stack(shown)
  match self {
    :tweak(tweak) => stack.turn(tweak.tier, tweak.joint, tweak.degrees)
    :seat_on_top(child) => stack.seat(child, :top)
    :sleeve(child) => stack.put_in_sleeve(:near, child)
    :start_over => return greeting.opening()
    else => {}
  }

  act.set(shown, stack)
  act
}

fn Play.make(self, edit draft: Draft, edit shown: Cue) {
  match self {
    :go_to(cue) => shown = cue
    :undo => draft.step_back()
    :climb => if not greeting.stands(draft.act.stack(shown)) { draft.climb_back(shown) }
    :come_back => draft = Draft(greeting, draft.act)
    else => draft.change(@made_on(draft.act, shown), shown)
  }
}

const greeting = Level.moving(:greeting)

fn others(act: Act, cue: Cue) -> List<Stack> {
  Cue.all.filter(each => each != cue).map(each => act.stack(each))
}

// A change, the pose that it was made on, and the act that it gave.
data Made { play: Play, shown: Cue, act: Act }

fn expect_fair_climb(fell: Draft, fallen: Cue, made: [Made]) {
  var draft = copy fell
  draft.climb_back(fallen)
  risen = copy draft.act
  expect greeting.stands(risen.stack(fallen))

  // If making the change that led here gives it all back, then that's all that was taken.
  if made.any(it => it.act == fell.act and it.play.made_on(risen, it.shown) == fell.act) { return }

  expect others(risen, fallen) == others(fell.act, fallen)
  draft.step_back()
  expect draft.act == fell.act
}

test "getting up takes back just the move that toppled a pose, or loses nothing" (plays: [Play]) {
  var draft = Draft(greeting, greeting.opening()), shown = Cue.middle
  var made = List<Made>()
  for play in plays {
    before = copy draft.act
    play.make(edit draft, edit shown)
    if draft.act != before { made.push(Made { play, shown, act: draft.act }) }
    for cue in Cue.all {
      if not greeting.stands(draft.act.stack(cue)) { expect_fair_climb(draft, cue, made) }
    }
  }
}

test "leaving takes back at most the change that has just toppled the pose on show" (
  plays: [Play],
) {
  var draft = Draft(greeting, greeting.opening()), shown = Cue.middle
  var before_change: Act? = none
  for play in plays {
    before = copy draft.act
    play.make(edit draft, edit shown)
    if play is :undo | :climb | :come_back {
      if draft.act != before or play == :come_back { before_change = none }
    } else if draft.act != before {
      before_change = before
    }

    for cue in Cue.all {
      var left = copy draft
      left.leave(cue)
      expect left.act == draft.act
        or (left.act == before_change
          and greeting.stands(left.act.stack(cue))
          and not greeting.stands(draft.act.stack(cue)))
    }
  }
}

test "once Undo has forgotten the angles that stood, the children climb into the opening ones" {
  var draft = Draft(greeting, greeting.opening())
  for play in [Play.tweak(:wave), :tweak(:further)] {
    draft.change(play.made_on(draft.act, :middle), :middle)
  }

  for count in 0..1200 {
    draft.change(Play.sleeve(Child.all[count % 2]).made_on(draft.act, :start), :start)
  }

  draft.climb_back(:middle)
  opening = greeting.opening().stack(:middle)
  expect draft.act.stack(:middle).wearer(:near) == :otis
  expect every tier in Tier.all { draft.act.stack(:middle).pose(tier) == opening.pose(tier) }
}

test "a restack that toppled a pose is still what's taken back, once later changes are undone" {
  var draft = Draft(greeting, greeting.opening())
  for play in [Play.tweak(:bow), :tweak(:nod)] {
    draft.change(play.made_on(draft.act, :finish), :finish)
  }

  bowing = copy draft.act
  draft.change(Play.seat_on_top(:maud).made_on(bowing, :start), :start)
  draft.change(Play.tweak(:wave).made_on(draft.act, :start), :start)
  draft.step_back()
  expect draft.act != bowing and not greeting.stands(draft.act.stack(:finish))
  draft.climb_back(:finish)
  expect draft.act == bowing
}
