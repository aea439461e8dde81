// The children in their coat, over the adult's outline. The coat closes for the banker.
import ../falling
import ../game
import ../interview
import ../picture
import ./clothes { Disguise, Lining, Shadow }
import ./grips { Grips }
import ./kids { Kids, Mood }
import ./marks { DottedLine, Lumps, Ruler }
import ./plumb { PlumbLines, footing }

pub view Applicant() {
  live bodies = [picture.skeleton.bottom, picture.skeleton.middle, picture.skeleton.top]
  live mood = if footing(picture.balance.shakiest()) == :steady { Mood.calm } else { Mood.worried }

  if interview.is_posing {
    <g class="wanted"><Shadow pieces={picture.figure.silhouette.pieces}/></g>
  }
  <g class.teetering={falling.is_teetering}>
    <Lining pieces={picture.silhouette.pieces}/>
    if interview.is_posing { <Lumps/> }
    <Kids bodies={@bodies} mood={@mood}/>
    <Disguise
      outfit={picture.outfit}
      skeleton={picture.skeleton}
      mood={@mood}
      is_closed={not interview.is_posing}
    />
  </g>
  if interview.ruling is not some(:approved(_)) {
    <DottedLine/>
    if picture.finding is some(finding) { <Ruler finding={finding}/> }
  }
  if interview.is_posing {
    <PlumbLines/>
    if game.cue is not none { <Grips/> }
  }
}
