// The two silhouettes side by side, and how many stars the gap between them is worth.
import ../interview
import ../picture
import ../rules/outfit { Piece }
import ./clothes { Shadow }

pub view Report() {
  live limits = [
    picture.standard.one_star,
    picture.standard.two_stars,
    picture.standard.three_stars,
  ]

  <div class="report">
    <figure class="expected">
      <Portrait pieces={picture.figure.silhouette.pieces} label="The adult’s silhouette"/>
      <figcaption>"He expects"</figcaption>
    </figure>
    <figure class="seen">
      if interview.has_fallen {
        <p class="nobody">"Three children"</p>
      } else {
        <Portrait pieces={picture.silhouette.pieces} label="Your silhouette"/>
      }
      <figcaption>"He sees"</figcaption>
    </figure>
    <div class="gauge">
      <p class="gap">
        "Widest gap "
        <b>
          if interview.has_fallen { "–" } else { "{picture.gap} cm" }
        </b>
      </p>
      <ul>
        for index, limit in @limits key index {
          <li class.reached={picture.prospect.stars() > index}>
            <StarRow count={index + 1}/>
            "≤ {limit} cm"
          </li>
        }
      </ul>
    </div>
  </div>
}

view Portrait(pieces: [Piece], label: Str) {
  <svg class="portrait" viewBox="-95 -222 190 226" role="img" aria-label={label}>
    <g transform="scale(1 -1)"><Shadow pieces={pieces}/></g>
  </svg>
}

pub view StarRow(count: Int) {
  <span class="stars" role="img" aria-label={count.with_noun("star", "stars")}>
    {"★".repeat(count)}
    <span class="unearned">{"☆".repeat(3 - count)}</span>
  </span>
}
