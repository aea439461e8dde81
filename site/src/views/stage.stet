// The picture of the bank, with the children in the middle of it.
import ../dragging
import ../game
import ../rules/vector { Vector, at }
import ./grips { Grips }
import ../rules/remarks { remark_on }
import ../rules/verdict { one_star, three_stars }
import ./bank { Counter, Hall, Props, counter_x }
import ./banker { Banker, Manner }
import ./clothes { Disguise, Lining, Shadow }
import ./kids { Kids }
import ./marks { DottedLine, Lumps, Ruler }
import ./stamp { Stamp }

// The part of the room that shows, in centimeters.
pub const left = -118.0
pub const top = 226.0
pub const width = 308.0
pub const height = 240.0

live manner = if game.gap <= three_stars {
  Manner.satisfied
} else if game.gap <= one_star {
  Manner.doubtful
} else {
  Manner.suspicious
}

live gaze = ((game.finding?.difference.gap().stray.point().y else 170.0) - 140.0) / 100.0

fn in_room(event: PointerEvent) -> Vector {
  scale = width / event.width
  at(left + event.x * scale, top - event.y * scale)
}

pub view Stage() {
  <div class="stage">
    <div class="frame">
      <svg
        viewBox="{left} {-top} {width} {height}"
        role="img"
        aria-label="The bank"
        class.pointing={dragging.lit is not none and not game.has_fallen}
        class.dragging={dragging.is_dragging}
        on.pointerdown={dragging.press(event, in_room(event))}
        on.pointermove={dragging.move(event, in_room(event))}
        on.pointerup={dragging.release(event)}
        on.pointercancel={dragging.interrupt(event)}
        on.pointerleave={dragging.leave()}
      >
        <g transform="scale(1 -1)">
          <Hall/>
          <g transform="translate({counter_x(game.scene)} 0)">
            <Banker scene={game.scene} manner={@manner} gaze={@gaze.clamp(-1.0, 1.0)}/>
            <Counter scene={game.scene}/>
          </g>
          <Props scene={game.scene}/>
          <Applicant/>
        </g>
      </svg>
    </div>
    <Speech/>
    if game.ruling is some(verdict) { <Stamp verdict={verdict}/> }
  </div>
}

view Applicant() {
  live bodies = [game.skeleton.bottom, game.skeleton.middle, game.skeleton.top]
  live is_posing = game.ruling is none

  if @is_posing {
    <g class="wanted"><Shadow pieces={game.figure.silhouette.pieces}/></g>
  }
  <Lining pieces={game.silhouette.pieces}/>
  if @is_posing { <Lumps/> }
  <Kids bodies={@bodies} mood={:calm}/>
  <Disguise outfit={game.outfit} skeleton={game.skeleton} mood={:calm} is_closed={not @is_posing}/>
  if game.ruling is not some(:approved(_)) {
    <DottedLine/>
    if game.finding is some(finding) { <Ruler finding={finding}/> }
  }
  if @is_posing { <Grips/> }
}

view Speech() {
  <p class="speech" role="status" aria-label="Mr. Farthing says">
    if game.finding is some(finding) {
      remark = remark_on(finding)
      "{remark.opening} "
      <strong>{remark.place.name}</strong>
      {remark.closing}
    }
  </p>
}
