// The row of scenes along the top, with the stars that each has earned.
import ../commands
import ../game
import ../rules/scenes { Scene }
import ../savings
import ./report { StarRow }

pub view Agenda(on.finish) {
  <nav aria-label="Scenes">
    for scene in Scene.all {
      <button
        class="plain"
        aria-label={scene.title}
        aria-description={savings.progress.stars(scene).with_noun("star", "stars")}
        aria-current={if scene == game.scene { "step" } else { "false" }}
        on.click={commands.open(scene)}
      >
        <span class="name">{scene.title.strip_prefix("The ") else scene.title}</span>
        <StarRow count={savings.progress.stars(scene)}/>
      </button>
    }
    if savings.is_complete {
      <button class="plain reward" on.click={on.finish()}>"Offer"</button>
    }
  </nav>
}
