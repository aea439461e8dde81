// The picture of the bank, with the children in the middle of it.
import ../dragging
import ../game
import ../hint
import ../interview
import ../picture
import ../pulling
import ../rules/moments { angle_at }
import ../rules/vector { Vector, at }
import ./applicant { Applicant }
import ./bank { Counter, Hall, Props, counter_x }
import ./banker { Banker }
import ./heap { Heap }
import ./speech { Speech }
import ./stamp { Stamp }
import ./timeline { Timeline }

// The part of the room that shows, in centimeters.
const left = -118.0
const top = 226.0
const width = 308.0
const height = 240.0

fn in_room(event: PointerEvent) -> Vector {
  scale = width / event.width
  at(left + event.x * scale, top - event.y * scale)
}

pub view Stage() {
  // The counter glides from one scene's place to the next, as evenly as any angle.
  live counter = angle_at(
    counter_x(game.level.scene(:start)),
    counter_x(game.level.scene(:middle)),
    counter_x(game.level.scene(:finish)),
    game.moment,
  )

  <div class="stage">
    <div class="picture">
      <div class="frame">
        <svg
          class="room"
          viewBox="{left} {-top} {width} {height}"
          role="img"
          aria-label="The bank"
          class.pointing={
            pulling.lit is not none and game.cue is not none and not interview.has_fallen
          }
          class.dragging={dragging.is_under_way}
          on.pointerdown={pulling.press(event, in_room(event))}
          on.pointermove={pulling.move(event, in_room(event))}
          on.pointerup={pulling.release(event)}
          on.pointercancel={pulling.interrupt(event)}
          on.pointerleave={pulling.leave()}
        >
          <g transform="scale(1 -1)">
            <Hall/>
            <g transform="translate({@counter} 0)">
              <Banker scene={picture.scene} manner={speech.manner} gaze={speech.gaze}/>
              <Counter scene={picture.scene}/>
            </g>
            <Props scene={picture.scene}/>
            if interview.has_fallen { <Heap/> } else { <Applicant/> }
          </g>
        </svg>
        if interview.ruling is some(verdict) { <Stamp verdict={verdict}/> }
      </div>
      if game.level is :moving(routine) { <Timeline routine={routine}/> }
      <Speech/>
    </div>
    if hint.is_on and not interview.has_fallen {
      <p class="whisper" role="status"><b>"Psst! "</b>{game.level.hint()}</p>
    }
  </div>
}
