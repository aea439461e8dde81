// The picture of the bank, with the children in the middle of it.
import ../game
import ./clothes { Disguise, Shadow }
import ./kids { Kids }
import ./paths

// The part of the room that shows, in centimeters.
pub const left = -118.0
pub const top = 226.0
pub const width = 308.0
pub const height = 240.0

pub view Stage() {
  live bodies = [game.skeleton.bottom, game.skeleton.middle, game.skeleton.top]

  <div class="stage">
    <svg viewBox="{left} {-top} {width} {height}" role="img" aria-label="The bank">
      <g transform="scale(1 -1)">
        <g class="wanted"><Shadow pieces={game.figure.silhouette.pieces}/></g>
        <g class="lining"><Shadow pieces={game.silhouette.pieces}/></g>
        <Kids bodies={@bodies} mood={:calm}/>
        <Disguise outfit={game.outfit} skeleton={game.skeleton} mood={:calm} is_closed={false}/>
        <DottedLine/>
      </g>
    </svg>
  </div>
}

view DottedLine() {
  <path class="dotted" d={paths.dots(game.figure.silhouette.edge.map(each => each.dot.point()))}/>
}
