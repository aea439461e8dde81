// The best that the player has done in each scene, and the mortgage that it adds up to.
import json { Json }
import ./scenes { Scene }
import ./stack { Stack }
import ./verdict { Stars }

pub data Best { stars: Stars, stack: Stack }
pub Best is Json

pub data Progress { bests: Map<Scene, Best> = Map() }
pub Progress is Json

pub fn Progress.stars(self, scene: Scene) -> Int { @bests.get(scene)?.stars else 0 }

// A pose that's as good as the best takes its place, so that the latest one is shown off.
pub fn Progress.record(edit self, scene: Scene, take best: Best) {
  claim @stars(scene) == max(old @stars(scene), best.stars)
  claim @bests.get(scene)
    == if best.stars >= old @stars(scene) { some(best) } else { old @bests.get(scene) }
  claim every other: Scene { other == scene or @bests.get(other) == old @bests.get(other) }

  if best.stars >= @stars(scene) { @bests[scene] = best }
}

// The first scene from this one on that hasn't been passed, going round to the start if need be.
pub fn Progress.unpassed(self, from: Scene = :queue) -> Scene? {
  claim (result is none) == every scene: Scene { @bests.has(scene) }
  claim if result is some(scene) { not @bests.has(scene) }

  later = Scene.all[Int(from)..].first_where(scene => not @bests.has(scene))
  if later is some(scene) { scene } else { Scene.all.first_where(scene => not @bests.has(scene)) }
}

pub const all_stars = 3 * Scene.all.size

pub fn Progress.total(self) -> Int { Scene.all.sum(scene => @stars(scene)) }

// A perfect interview gets 2%, and each missing star adds half a point.
pub fn Progress.interest_percent(self) -> F64 { 2.0 + F64(all_stars - @total()) / 2.0 }
