// The application form beside the stage, which has the scene's request and the controls.
import icons { Icon }
import ../commands
import ../game
import ../rules/scenes { Scene }
import ./crew { Crew }

pub view Form() {
  <section class="form" aria-label="Application form">
    <hgroup>
      <p class="count">"Scene {Int(game.scene) + 1} of {Scene.all.size}"</p>
      <h2>{game.scene.title}</h2>
      <p class="request">{game.scene.request}</p>
    </hgroup>
    <Crew/>
    <div class="tools">
      <button class="ghost small" disabled={not game.can_undo} on.click={commands.run(:undo)}>
        <Icon name={icons.undo_2}/>"Undo"
      </button>
      <button class="ghost small" on.click={commands.run(:start_over)}>
        <Icon name={icons.rotate_ccw}/>"Start over"
      </button>
    </div>
  </section>
}
