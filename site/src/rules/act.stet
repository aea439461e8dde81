// All that the player decides in a routine: three poses, with one order and one choice of sleeves.
import json { Json }
import ./moments { Cue, MomentNumber, angle_at, moves_evenly }
import ./pose { Joint }
import ./stack { Stack, Tier, have_one_cast }

pub type Act { stacks: [Stack; 3] }
  claim have_one_cast(@stacks[0], @stacks[1]) and have_one_cast(@stacks[0], @stacks[2])

pub Act is Json

// An act in which nobody moves.
pub fn Act.new(stack: Stack) -> Act {
  claim every cue: Cue { result.stack(cue) == stack }

  Act { stacks: [stack, stack, stack] }
}

pub fn Act.stack(self, cue: Cue) -> Stack { @stacks[Int(cue)] }

// The other two poses keep their angles, and take this one's order and sleeves.
pub fn Act.set(edit self, cue: Cue, stack: Stack) {
  claim @stack(cue) == stack
  claim every other: Cue {
    every tier: Tier {
      other == cue or @stack(other).pose(tier) == old @stack(other).pose(tier)
    }
  }

  var stacks = [
    stack.posed_like(@stacks[0]),
    stack.posed_like(@stacks[1]),
    stack.posed_like(@stacks[2]),
  ]
  stacks[Int(cue)] = stack
  @stacks = stacks
}

spec fn is_on_its_way(stack: Stack, act: Act, moment: Int, tier: Tier, joint: Joint) -> Bool {
  moves_evenly(
    stack.pose(tier).angle(joint),
    act.stack(:start).pose(tier).angle(joint),
    act.stack(:middle).pose(tier).angle(joint),
    act.stack(:finish).pose(tier).angle(joint),
    moment,
  )
}

// Each moment is a stack like any other, so all that's proved of limbs, sleeves and the coat holds.
pub fn Act.at(self, moment: MomentNumber) -> Stack {
  claim every cue: Cue { have_one_cast(result, @stack(cue)) }
  claim every tier: Tier {
    every joint: Joint { is_on_its_way(result, self, moment, tier, joint) }
  }

  var stack = @stacks[0]
  for tier in Tier.all {
    [start, middle, finish] = @stacks.map(each => each.pose(tier)) else panic("there are three")
    for joint in Joint.all {
      stack.turn(
        tier,
        joint,
        angle_at(start.angle(joint), middle.angle(joint), finish.angle(joint), moment),
      )
    }
  }

  stack
}
