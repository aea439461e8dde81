// What comes of showing the banker a pose.

pub type Stars = Int where 1 <= it <= 3
pub type Verdict = tumbled | refused | approved(Stars)

// The widest gap, in centimeters, that earns one star, two and three.
pub const one_star = 12
pub const two_stars = 9
pub const three_stars = 6

pub fn judge(is_steady: Bool, gap: Int) -> Verdict {
  claim (result is :tumbled) == not is_steady
  claim (result is :approved(_)) == (is_steady and gap <= 12)
  claim if result is :approved(stars) { stars == [6, 9, 12].count(limit => gap <= limit) }

  if not is_steady { return :tumbled }
  if gap <= three_stars { return :approved(3) }
  if gap <= two_stars { return :approved(2) }
  if gap <= one_star { :approved(1) } else { :refused }
}

pub fn Verdict.stars(self) -> Int {
  if self is :approved(stars) { stars } else { 0 }
}

pub proof fn a_closer_fit_never_scores_less(closer: Int, further: Int) {
  claim if closer <= further { judge(true, closer).stars() >= judge(true, further).stars() }
}
