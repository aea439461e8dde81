// The children. Like everything on the stage, they're drawn in centimeters with y pointing up.
import ../rules/children { Child }
import ../rules/outfit { toe_up }
import ../rules/skeleton { Body, Limb, head_radius }
import ../rules/vector { Vector }
import ./paths

pub type Mood = calm | worried | dazed

// The bodies are drawn a layer at a time, so that each rider's legs straddle the child below and no
// face is hidden. The last one's head is upright, and the others are ducking.
pub view Kids(bodies: [Body], mood: Mood) {
  for body in bodies key body.child {
    <g class="far child-{body.child.name}">
      <Arm limb={body.far_arm}/>
      <Leg limb={body.far_leg}/>
    </g>
  }
  for body in bodies key body.child {
    <g class="child-{body.child.name}"><Trunk body={body}/></g>
  }
  for body in bodies key body.child {
    <g class="near-leg child-{body.child.name}"><Leg limb={body.near_leg}/></g>
  }
  for body in bodies key body.child {
    <g class="near-arm child-{body.child.name}"><Arm limb={body.near_arm}/></g>
  }
  for index, body in bodies key body.child {
    lean = if index == bodies.size - 1 { body.lean } else { body.lean / 3 + 8 }
    <g class="head child-{body.child.name}" transform={paths.placed(body.head, lean)}>
      <Face child={body.child} mood={mood}/>
    </g>
  }
}

// A thick line with an inked edge.
view Stroke(points: [Vector], width: F64, ...g) {
  live path = paths.line(points)

  <g ...>
    <path class="edge" d={@path} stroke-width={width + 1.4}/>
    <path class="paint" d={@path} stroke-width={width}/>
  </g>
}

view Trunk(body: Body) {
  live seat = body.hips.toward(body.shoulders, 0.14)
  live chest = body.hips.toward(body.shoulders, 0.8)

  <Stroke class="skin" points={[body.shoulders, body.head]} width={6.0}/>
  <Stroke class="shorts" points={[body.hips, @seat]} width={18.0}/>
  <Stroke class="jumper" points={[body.hips.toward(body.shoulders, 0.3), @chest]} width={19.0}/>
  <path class="stripes" d={paths.line([body.hips.toward(body.shoulders, 0.3), @chest])}/>
}

view Arm(limb: Limb) {
  <Stroke class="jumper arm" points={[limb.root, limb.bend, limb.tip]} width={6.4}/>
  <circle class="hand" cx={limb.tip.x} cy={limb.tip.y} r="4"/>
}

view Leg(limb: Limb) {
  live toe = toe_up(limb).round().to_int_clamped(-180, 180)

  <Stroke class="skin leg" points={[limb.root, limb.bend, limb.tip]} width={6.6}/>
  <Stroke class="shorts" points={[limb.root, limb.root.toward(limb.bend, 0.62)]} width={9.6}/>
  <Stroke class="sock" points={[limb.bend.toward(limb.tip, 0.6), limb.tip]} width={6.6}/>
  <path class="shoe" transform={paths.placed(limb.tip, -@toe)} d="M-4 1 V-4 H7 Q8 1 2 1.5 Z"/>
}

// A head at the origin, looking toward the banker.
pub view Face(child: Child, mood: Mood) {
  if child == :maud { <path class="hair" d="M-8 4 Q-17 6 -15 -7 Q-9 -6 -8 4"/> }
  <circle class="cheeks" cx="10.6" cy="-1.4" r="2.2"/>
  <circle class="cheeks" r={head_radius - 0.5}/>
  match child {
    :maud => <path class="hair" d="M9.6 5 A10.9 10.9 0 1 1 -6 -9 Q-1 -3 -2 4 Q4 6.5 9.6 5"/>
    :otis => <path
      class="hair"
      d="M8.5 6.5 a3.4 3.4 0 0 1 -5 4.4 a3.6 3.6 0 0 1 -7 0 a3.6 3.6 0 0 1 -6 -4.6 a3.6 3.6 0 0 1 -1 -7 Q-5 -3 -3 5 Q3 5 8.5 6.5"
    />
    :pip => <path
      class="hair"
      d="M8 7 L5 9.6 L5 13 L1 10.6 L-2 13 L-3 10.2 A10.7 10.7 0 0 1 -10 -4 Q-4 -2 -3 5 Q2 5 8 7"
    />
  }
  <circle class="blush" cx="2" cy="-3.8" r="2.2"/>
  match mood {
    :calm => {
      <circle class="pupil" cx="5.6" cy="1.2" r="1.15"/>
      <path class="pen" d="M4.6 -5.4 Q6.8 -6.8 8.6 -5.2"/>
    }
    :worried => {
      <circle class="eye" cx="5.4" cy="1.4" r="2.4"/>
      <circle class="pupil" cx="5.8" cy="1" r="0.9"/>
      <ellipse class="pupil" cx="6.2" cy="-5.8" rx="1.3" ry="1.7"/>
    }
    :dazed => <path class="pen" d="M4 3 l3 -1.6 l-3 -1.6 M3.6 -6 q1.2 1.2 2.4 0 t2.4 0"/>
  }
  if child == :otis {
    <path class="pen" d="M2.2 1.4 a3.3 3.3 0 1 1 0 0.1 L-4 2.4"/>
  }
}
