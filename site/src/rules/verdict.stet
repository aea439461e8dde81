// What comes of showing the banker a pose.

pub type Stars = Int where 1 <= it <= 3
pub type Verdict = tumbled | refused | approved(Stars)

// The widest gap, in centimeters, that earns one star, two and three. He forgives more in motion.
pub table Standard | one_star: Int | two_stars: Int | three_stars: Int {
  still            | 12            | 9              | 6
  moving           | 15            | 12             | 9
}

// What he makes of a gap, which decides both his words and his face.
pub type Fit = impeccable | passable | poor

pub fn Standard.fit(self, gap: Int) -> Fit {
  if gap <= @three_stars { :impeccable } else if gap <= @one_star { :passable } else { :poor }
}

pub fn judge(is_steady: Bool, gap: Int, standard: Standard) -> Verdict {
  spec limits = if standard == :still { [6, 9, 12] } else { [9, 12, 15] }
  claim (result is :tumbled) == not is_steady
  claim (result is :approved(_)) == (is_steady and gap <= limits[2])
  claim if result is :approved(stars) { stars == limits.count(limit => gap <= limit) }

  if not is_steady { return :tumbled }
  if gap <= standard.three_stars { return :approved(3) }
  if gap <= standard.two_stars { return :approved(2) }
  if gap <= standard.one_star { :approved(1) } else { :refused }
}

pub fn Verdict.stars(self) -> Int {
  if self is :approved(stars) { stars } else { 0 }
}

pub proof fn a_closer_fit_never_scores_less(closer: Int, further: Int, standard: Standard) {
  claim if closer <= further {
    judge(true, closer, standard).stars() >= judge(true, further, standard).stars()
  }
}
