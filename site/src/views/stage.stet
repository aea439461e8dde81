// The picture of the bank, with the children in the middle of it.
import ../dragging
import ../falling
import ../game
import ./heap { Heap }
import ./plumb { PlumbLines, footing }
import ../rules/vector { Vector, at }
import ./grips { Grips }
import ../rules/remarks { remark_on }
import ../rules/verdict { one_star, three_stars }
import ./bank { Counter, Hall, Props, counter_x }
import ./banker { Banker, Head, Manner }
import ./clothes { Disguise, Lining, Shadow }
import ./kids { Kids, Mood }
import ./marks { DottedLine, Lumps, Ruler }
import ./stamp { Stamp }

// The part of the room that shows, in centimeters.
pub const left = -118.0
pub const top = 226.0
pub const width = 308.0
pub const height = 240.0

live manner = if game.has_fallen {
  Manner.astonished
} else if game.gap <= three_stars {
  Manner.satisfied
} else if game.gap <= one_star {
  Manner.doubtful
} else {
  Manner.suspicious
}

// The banker watches the place that he's remarking on.
live watched_height = if game.has_fallen {
  0.0
} else {
  game.finding?.difference.gap().stray.point().y else 170.0
}

live gaze = ((@watched_height - 140.0) / 100.0).clamp(-1.0, 1.0)

fn in_room(event: PointerEvent) -> Vector {
  scale = width / event.width
  at(left + event.x * scale, top - event.y * scale)
}

pub view Stage() {
  <div class="stage">
    <div class="frame">
      <svg
        class="room"
        viewBox="{left} {-top} {width} {height}"
        role="img"
        aria-label="The bank"
        class.pointing={dragging.lit is not none and not game.has_fallen}
        class.dragging={dragging.is_dragging}
        on.pointerdown={dragging.press(event, in_room(event))}
        on.pointermove={dragging.move(event, in_room(event))}
        on.pointerup={dragging.release(event)}
        on.pointercancel={dragging.interrupt(event)}
        on.pointerleave={dragging.leave()}
      >
        <g transform="scale(1 -1)">
          <Hall/>
          <g transform="translate({counter_x(game.scene)} 0)">
            <Banker scene={game.scene} manner={@manner} gaze={@gaze}/>
            <Counter scene={game.scene}/>
          </g>
          <Props scene={game.scene}/>
          if game.has_fallen { <Heap/> } else { <Applicant/> }
        </g>
      </svg>
    </div>
    <Speech/>
    if game.shows_hint and not game.has_fallen {
      <p class="whisper" role="status"><b>"Psst! "</b>{game.scene.hint()}</p>
    }
    if game.ruling is some(verdict) { <Stamp verdict={verdict}/> }
  </div>
}

view Applicant() {
  live bodies = [game.skeleton.bottom, game.skeleton.middle, game.skeleton.top]
  live is_posing = game.ruling is none
  live mood = if footing(game.balance.shakiest()) == :steady { Mood.calm } else { Mood.worried }

  if @is_posing {
    <g class="wanted"><Shadow pieces={game.figure.silhouette.pieces}/></g>
  }
  <g class.teetering={falling.is_teetering and not dragging.is_dragging}>
    <Lining pieces={game.silhouette.pieces}/>
    if @is_posing { <Lumps/> }
    <Kids bodies={@bodies} mood={@mood}/>
    <Disguise
      outfit={game.outfit}
      skeleton={game.skeleton}
      mood={@mood}
      is_closed={not @is_posing}
    />
  </g>
  if game.ruling is not some(:approved(_)) {
    <DottedLine/>
    if game.finding is some(finding) { <Ruler finding={finding}/> }
  }
  if @is_posing {
    <PlumbLines/>
    <Grips/>
  }
}

view Speech() {
  <p class="speech" role="status" aria-label="Mr. Farthing says">
    <svg class="speaker" viewBox="-19 -34 36 37" aria-hidden="true">
      <g transform="scale(1 -1)"><Head manner={@manner} gaze={@gaze}/></g>
    </svg>
    <span>
      // With no coat left to study, he has no remark to make.
      if game.has_fallen {
        "…"
      } else if game.finding is some(finding) {
        remark = remark_on(finding)
        "{remark.opening} "
        <strong>{remark.place.name}</strong>
        {remark.closing}
      }
    </span>
  </p>
}
