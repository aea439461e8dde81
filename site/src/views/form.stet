// The application form beside the stage, which has the scene's request and the controls.
import icons { Icon }
import ../commands
import ../game
import ../hint
import ../interview
import ../rules/routines { Routine }
import ../rules/scenes { Scene }
import ../savings
import ../sound
import ./crew { Crew }
import ./report { Report }

pub view Form(on.finish) {
  <section class="form" aria-label="Application form">
    <hgroup>
      <p class="count">
        match game.level {
          :still(scene) => "Scene {Int(scene) + 1} of {Scene.all.size}"
          :moving(routine) => "Routine {Int(routine) + 1} of {Routine.all.size}"
        }
      </p>
      <h2>{game.level.title()}</h2>
      <p class="request">{game.level.request()}</p>
    </hgroup>
    <Report/>
    <Crew/>
    <MainButton on.finish={on.finish()}/>
    <div class="tools">
      <button class="ghost small" disabled={not game.can_undo} on.click={commands.run(:undo)}>
        <Icon name={icons.undo_2}/>"Undo"
      </button>
      <button class="ghost small" on.click={commands.run(:start_over)}>
        <Icon name={icons.rotate_ccw}/>"Start over"
      </button>
      <button class="ghost small" aria-pressed={hint.is_on} on.click={hint.toggle()}>
        <Icon name={icons.lightbulb}/>"Hint"
      </button>
      <button
        class="ghost small icon"
        aria-label={if sound.is_muted { "Unmute" } else { "Mute" }}
        on.click={sound.toggle()}
      >
        <Icon name={if sound.is_muted { icons.volume_x } else { icons.volume_2 }}/>
      </button>
    </div>
  </section>
}

// This stays one button whatever it says, so that it keeps the focus.
view MainButton(on.finish) {
  live next = savings.progress.after(game.level)

  // Fallen children's controls are inert, so they'd drop the focus. It's left alone anywhere else.
  task catch_focus {
    run while interview.has_fallen

    found = Window.find(".crew input, .crew button, .timeline input", "id")
    if found.any(((_, has_focus)) => has_focus) { Window.focus("go-on") }
  }

  fn go_on() {
    match interview.ruling {
      none => commands.run(if interview.is_performing { :stop } else { :face_banker })
      some(:approved(_)) => if @next is some(level) {
        commands.run(:open(level))
      } else {
        on.finish()
      }
      some(:refused) => interview.resume()
      some(:tumbled) => commands.run(:climb_back)
    }
  }

  // The second half of a double click would dismiss the verdict before anyone had seen it.
  <button id="go-on" class="primary main" on.click={if event.click_count < 2 { go_on() }}>
    match interview.ruling {
      none => if interview.is_performing { "Stop" } else { "Face the banker" }
      some(:approved(_)) => if @next is none { "See the offer" } else { "Next scene" }
      some(:refused) => "Try again"
      some(:tumbled) => "Climb back up"
    }
  </button>
}
