// The controls for who sits where and who wears the sleeves, and a slider for every joint.
import browser
import extra/sortable
import widgets/tabs
import ../commands
import ../controls
import ../game
import ../interview
import ../picture
import ../rules/children { Child }
import ../rules/pose { Joint, Side }
import ../seating
import ../sliding
import ./kids { Face }

// A slider is settled before its pointer stops holding the stack up.
fn watch(panel: HTMLElement) {
  sliding.watch(panel)
  controls.watch(panel)
}

pub view Crew() {
  // This is none for the first tab, which is about the whole stack.
  var chosen: Child? = none

  <div class="crew" inert={interview.has_fallen} on.mount={watch(element)}>
    <tabs.Tabs
      id="crew"
      aria-label="Controls"
      items={[none, some(Child.maud), some(Child.otis), some(Child.pip)]}
      selected={@chosen}
      on.select={@chosen = value}
    >
      view label(tab) { {tab?.title else "The stack"} }
    </tabs.Tabs>
    <tabs.Panel id="crew">
      if @chosen is some(child) { <Sliders child={child}/> } else { <Seating/> }
    </tabs.Panel>
  </div>
}

view Seating() {
  <div class="legend" aria-hidden="true">
    <span>"Drag to restack"</span>
    <span>"Near sleeve"</span>
    <span>"Far sleeve"</span>
  </div>
  <sortable.Column class="seating" board={seating.board} index={0} label="The stack, from the top">
    view row(child) { <Seat child={child}/> }
  </sortable.Column>
  <p class="how">
    if game.cue is none {
      "Go to moment 0, 10 or 20 to bend a limb. "
    } else {
      "In the picture, drag a dot to bend a limb, or a head to lean. "
    }
    <span class="too-much">"Red"</span>" is too much coat, and "
    <span class="too-little">"blue"</span>" is too little."
  </p>
}

table talent(child: Child) -> Str {
  :maud => "Long legs, strong"
  :otis => "Long arms"
  :pip  => "Light, but weak"
}

view Seat(child: Child) {
  <div class="seat child-{child.name}">
    <svg viewBox="-17 -15 32 28" aria-hidden="true">
      <g transform="scale(1 -1)"><Face child={child} mood={:calm}/></g>
    </svg>
    <span class="who"><b>{child.title}</b><small>{talent(child)}</small></span>
    for side in Side.all {
      <label class="sleeve">
        <input
          type="radio"
          name="sleeve-{side.name}"
          aria-label="{child.title} in the {side.name} sleeve"
          checked={picture.stack.wearer(side) == child}
          on.change={commands.run(:give_sleeve(side, child))}
        />
      </label>
    }
  </div>
}

// A rider's legs move together, so they have only one pair of sliders.
table joint_label(joint: Joint, is_riding: Bool) -> Str? {
  :lean          | _     => "Lean"
  :near_shoulder | _     => "Near shoulder"
  :near_elbow    | _     => "Near elbow"
  :far_shoulder  | _     => "Far shoulder"
  :far_elbow     | _     => "Far elbow"
  :near_hip      | true  => "Hips"
  :near_knee     | true  => "Knees"
  _              | true  => none
  :near_hip      | false => "Near hip"
  :near_knee     | false => "Near knee"
  :far_hip       | false => "Far hip"
  :far_knee      | false => "Far knee"
}

view Sliders(child: Child) {
  live tier = picture.stack.tier_of(child)

  <div class="sliders child-{child.name}">
    for joint in Joint.all {
      words = joint_label(joint, @tier != :bottom) else continue
      degrees = picture.stack.pose(@tier).angle(joint)
      thumb = sliding.thumb(@tier, joint) else degrees
      <label class.whole={joint == :lean}>
        <span>{words}<output aria-hidden="true">"{degrees}°"</output></span>
        <input
          type="range"
          aria-label={words}
          min={joint.low}
          max={joint.high}
          value={thumb}
          disabled={game.cue is none}
          on.pointerdown={sliding.press(event, @tier, joint)}
          on.input={sliding.slide(@tier, joint, value)}
        />
      </label>
    }
  </div>
}
