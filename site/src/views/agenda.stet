// The row of scenes along the top.
import ../commands
import ../game
import ../rules/scenes { Scene }

pub view Agenda() {
  <nav aria-label="Scenes">
    for scene in Scene.all {
      <button
        class="plain"
        aria-label={scene.title}
        aria-current={if scene == game.scene { "step" } else { "false" }}
        on.click={commands.open(scene)}
      >
        <span class="name">{scene.title.strip_prefix("The ") else scene.title}</span>
      </button>
    }
  </nav>
}
