// What the banker has noticed, marked on the picture.
import ../picture
import ../rules/inspection { Finding }
import ./clothes { Shadow }
import ./paths

// Any of the disguise that's outside the adult is hatched in red.
pub view Lumps() {
  <pattern
    id="hatching"
    width="3"
    height="3"
    patternUnits="userSpaceOnUse"
    patternTransform="rotate(45)"
  >
    <rect width="3" height="3" fill="#f2a08c"/>
    <rect width="1.2" height="3" fill="#d9483b"/>
  </pattern>
  <mask id="outside-adult" maskUnits="userSpaceOnUse" x="-200" y="-20" width="400" height="300">
    <rect x="-200" y="-20" width="400" height="300" fill="white"/>
    <g fill="black"><Shadow pieces={picture.figure.silhouette.pieces}/></g>
  </mask>
  <g fill="url(#hatching)" mask="url(#outside-adult)">
    <Shadow pieces={picture.silhouette.pieces}/>
  </g>
}

pub view DottedLine() {
  <path
    class="dotted"
    d={paths.dots(picture.figure.silhouette.edge.map(each => each.dot.point()))}
  />
}

// A ruler across the widest gap, with a ring around its far end.
pub view Ruler(finding: Finding) {
  live from = finding.difference.gap().nearest.point()
  live to = finding.difference.gap().stray.point()
  live side = if @to.x < @from.x { -1.0 } else { 1.0 }

  <g class="ruler" class.hollow={finding.difference is :hollow(_)}>
    <path class="halo" d={paths.line([@from, @to])}/>
    <path class="rule" d={paths.line([@from, @to])}/>
    <circle class="ring" cx={@to.x} cy={@to.y} r="6"/>
    <text transform="translate({@to.x + @side * 18.0} {@to.y - 2.0}) scale(1 -1)">
      "{finding.centimeters()} cm"
    </text>
  </g>
}
