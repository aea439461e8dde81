// The children in their coat, over the adult's outline. The coat closes for the banker.
import ../falling
import ../game
import ./clothes { Disguise, Lining, Shadow }
import ./grips { Grips }
import ./kids { Kids, Mood }
import ./marks { DottedLine, Lumps, Ruler }
import ./plumb { PlumbLines, footing }

pub view Applicant() {
  live bodies = [game.skeleton.bottom, game.skeleton.middle, game.skeleton.top]
  live mood = if footing(game.balance.shakiest()) == :steady { Mood.calm } else { Mood.worried }

  if game.is_posing {
    <g class="wanted"><Shadow pieces={game.figure.silhouette.pieces}/></g>
  }
  <g class.teetering={falling.is_teetering}>
    <Lining pieces={game.silhouette.pieces}/>
    if game.is_posing { <Lumps/> }
    <Kids bodies={@bodies} mood={@mood}/>
    <Disguise
      outfit={game.outfit}
      skeleton={game.skeleton}
      mood={@mood}
      is_closed={not game.is_posing}
    />
  </g>
  if game.ruling is not some(:approved(_)) {
    <DottedLine/>
    if game.finding is some(finding) { <Ruler finding={finding}/> }
  }
  if game.is_posing {
    <PlumbLines/>
    if game.cue is not none { <Grips/> }
  }
}
