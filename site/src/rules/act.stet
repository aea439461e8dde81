// All that the player decides in a routine: three poses, with one order and one choice of sleeves.
import json { Json }
import ./moments { Cue, MomentNumber, angle_at, moves_evenly }
import ./pose { Joint, Pose }
import ./stack { Stack, Tier, have_one_cast }

pub type Act { stacks: [Stack; 3] }
  claim have_one_cast(@stacks[0], @stacks[1]) and have_one_cast(@stacks[0], @stacks[2])

pub Act is Json

// An act in which nobody moves.
pub fn Act.new(stack: Stack) -> Act {
  claim every cue: Cue { result.stack(cue) == stack }

  Act { stacks: [stack, stack, stack] }
}

pub fn Act.stack(self, cue: Cue) -> Stack { @stacks[Int(cue)] }

// The other two poses keep their angles, and take this one's order and sleeves.
pub fn Act.set(edit self, cue: Cue, stack: Stack) {
  claim @stack(cue) == stack
  claim every other: Cue {
    every tier: Tier {
      other == cue or @stack(other).pose(tier) == old @stack(other).pose(tier)
    }
  }

  claim if have_one_cast(stack, old @stack(cue)) {
    every other: Cue { other == cue or @stack(other) == old @stack(other) }
  }

  var stacks = [
    stack.posed_like(@stacks[0]),
    stack.posed_like(@stacks[1]),
    stack.posed_like(@stacks[2]),
  ]
  stacks[Int(cue)] = stack
  @stacks = stacks
}

// Each moment is a stack like any other, so all that's proved of limbs, sleeves and the coat holds.
pub fn Act.at(self, moment: MomentNumber) -> Stack {
  claim every cue: Cue { have_one_cast(result, @stack(cue)) }
  claim every tier: Tier { is_on_its_way(result.pose(tier), self, tier, moment) }

  @stacks[0].with_poses([
    @pose_at(:bottom, moment),
    @pose_at(:middle, moment),
    @pose_at(:top, moment),
  ])
}

spec fn has_moved(pose: Pose, joint: Joint, act: Act, tier: Tier, moment: Int) -> Bool {
  moves_evenly(
    pose.angle(joint),
    act.stack(:start).pose(tier).angle(joint),
    act.stack(:middle).pose(tier).angle(joint),
    act.stack(:finish).pose(tier).angle(joint),
    moment,
  )
}

spec fn is_on_its_way(pose: Pose, act: Act, tier: Tier, moment: Int) -> Bool {
  every joint: Joint { has_moved(pose, joint, act, tier, moment) }
}

fn Act.pose_at(self, tier: Tier, moment: MomentNumber) -> Pose {
  claim is_on_its_way(result, self, tier, moment)

  start = @stack(:start).pose(tier)
  middle = @stack(:middle).pose(tier)
  finish = @stack(:finish).pose(tier)
  var pose = start
  for done, joint in Joint.all {
    invariant every turned: Joint {
      Int(turned) >= done or has_moved(pose, turned, self, tier, moment)
    }

    pose.turn(joint, angle_at(start.angle(joint), middle.angle(joint), finish.angle(joint), moment))
  }

  pose
}
