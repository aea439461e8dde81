// The scenes and routines along the top, with the stars that each has earned.
import ../commands
import ../game
import ../rules/levels { Level }
import ../rules/routines { Routine }
import ../rules/scenes { Scene }
import ../savings
import ./report { StarRow }

pub view Agenda(on.finish) {
  <div class="agenda">
    <nav aria-label="Scenes">
      for scene in Scene.all {
        <Entry level={:still(scene)} stars={savings.progress.stars(scene)}/>
      }
      if savings.is_complete {
        <button class="plain reward" on.click={on.finish()}>"Offer"</button>
      }
    </nav>
    <nav aria-label="Routines">
      for routine in Routine.all {
        <Entry level={:moving(routine)} stars={savings.progress.routine_stars(routine)}/>
      }
    </nav>
  </div>
}

view Entry(level: Level, stars: Int) {
  <button
    class="plain"
    aria-label={level.title()}
    aria-description={stars.with_noun("star", "stars")}
    aria-current={if level == game.level { "step" } else { "false" }}
    on.click={commands.run(:open(level))}
  >
    <span class="name">{level.title().strip_prefix("The ") else level.title()}</span>
    <StarRow count={stars}/>
  </button>
}
