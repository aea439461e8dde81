// Shows how near the stack is to falling.
import ../picture
import ../rules/balance { Load }
import ../rules/stack { Tier }

pub table Footing | title: Str {
  steady          | "Steady"
  wobbly          | "Wobbling"
  falling         | "Off balance!"
}

pub fn footing(load: Load) -> Footing {
  if not load.is_held() { :falling } else if load.tilt().abs() > 0.75 { :wobbly } else { :steady }
}

// The floor's gauge is always there. One for a pair of shoulders appears when they're in trouble.
pub view PlumbLines() {
  live loads = [picture.balance.bottom, picture.balance.middle, picture.balance.top]

  for load in @loads key load.tier {
    if load.tier == :bottom {
      <PlumbLine load={load} level={-7.0}/>
    } else if footing(load) != :steady {
      <PlumbLine
        load={load}
        level={picture.skeleton.body(Tier.all[Int(load.tier) - 1]).shoulders.y}
      />
    }
  }
}

view PlumbLine(load: Load, level: F64) {
  live bar = "M{load.support.left} {level} L{load.support.right} {level}"

  <g class="plumb plumb-{load.tier.name} is-{footing(load).name}">
    if footing(load) != :steady {
      <path class="string" d="M{load.center.x} {load.center.y} V{level}"/>
    }
    <path class="rim" d={@bar}/>
    <path class="support" d={@bar}/>
    <circle class="bob" cx={load.center.x} cy={level} r="3"/>
    if load.tier == :bottom {
      <text transform="translate({min(load.support.left, load.center.x) - 6.0} {level - 2.0}) scale(1 -1)">
        {footing(picture.balance.shakiest()).title}
      </text>
    }
  </g>
}
