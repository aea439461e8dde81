// The ending: the bank's offer, with the pose that passed in each scene.
import widgets/dialog
import ../rules/disguise { dress }
import ../rules/progress { all_stars }
import ../rules/routines { Routine }
import ../rules/scenes { Scene }
import ../savings
import ../visiting
import ./clothes { Shadow }
import ./report { StarRow }

pub view Offer(on.close) {
  live total = savings.progress.total()

  fn apply_again() {
    is_sure = await dialog.confirm(
      "Tear up the offer?",
      detail: "Your stars and poses will be forgotten.",
      accept: "Tear it up",
      is_destructive: true,
    )

    if is_sure {
      visiting.begin_again()
      await on.close()
    }
  }

  <dialog.Dialog class="offer" aria-label="Offer of mortgage" on.close={on.close()}>
    <p class="letterhead">"Farthing & Farthing, Bankers"</p>
    <h2>"Offer of mortgage"</h2>
    <p class="letter">
      "The bank is satisfied that Mr. A. Grownup is one (1) person, and is pleased to lend him the price of a treehouse, at"
    </p>
    <p class="rate">
      <b>"{savings.progress.interest_percent().to_fixed(1)}%"</b>" a year, payable in pocket money"
    </p>
    <Gallery/>
    <p class="total">
      "{@total} of {all_stars} stars. "
      if @total == all_stars {
        "Mr. Farthing has never met anyone so grown up."
      } else {
        "Each one more takes half a point off the rate."
      }
    </p>
    <ul class="routines" aria-label="The second interview">
      for routine in Routine.all {
        <li>"{routine.title} "<StarRow count={savings.progress.routine_stars(routine)}/></li>
      }
    </ul>
    <footer>
      <button class="ghost" on.click={await apply_again()}>"Apply again"</button>
      <button class="primary" autofocus on.click={on.close()}>"Back to the bank"</button>
    </footer>
  </dialog.Dialog>
}

view Gallery() {
  <ol class="gallery">
    for scene in Scene.all {
      best = savings.progress.bests.get(scene) else continue
      <li>
        <svg viewBox="-85 -222 170 226" role="img" aria-label={scene.title}>
          <g transform="scale(1 -1)"><Shadow pieces={dress(best.stack).pieces()}/></g>
        </svg>
        <StarRow count={best.stars}/>
      </li>
    }
  </ol>
}
