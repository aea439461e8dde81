// The best that the player has done in each scene and routine, and the mortgage that it adds up to.
import json { Json }
import ./act { Act }
import ./levels { Level }
import ./performance { Glimpse, Performance }
import ./routines { Routine }
import ./scenes { Scene }
import ./stack { Stack }
import ./verdict { Stars }

pub data Best { stars: Stars, stack: Stack }
pub Best is Json

pub data BestAct { stars: Stars, act: Act }
pub BestAct is Json

pub data Progress { bests: Map<Scene, Best> = Map(), routines: Map<Routine, BestAct> = Map() }
pub Progress is Json

pub fn Progress.stars(self, scene: Scene) -> Int { @bests.get(scene)?.stars else 0 }

// A pose that's as good as the best takes its place, so that the latest one is shown off.
pub fn Progress.record(edit self, scene: Scene, take best: Best) {
  claim @stars(scene) == max(old @stars(scene), best.stars)
  claim @bests.get(scene)
    == if best.stars >= old @stars(scene) { some(best) } else { old @bests.get(scene) }
  claim every other: Scene { other == scene or @bests.get(other) == old @bests.get(other) }
  claim identical(@routines, old @routines)

  if best.stars >= @stars(scene) { @bests[scene] = best }
}

pub fn Progress.routine_stars(self, routine: Routine) -> Int {
  @routines.get(routine)?.stars else 0
}

// This is given the performance itself, so the stars that are kept are those that its poses earned.
pub fn Progress.record_routine(edit self, performance: Performance) {
  require performance.is_over()

  spec routine = performance.routine
  spec earned = performance.outcome().verdict.stars()
  claim @routine_stars(routine) == max(old @routine_stars(routine), earned)
  claim if earned > 0 and earned >= old @routine_stars(routine) {
    @routines.get(routine)?.act == performance.act
  } else {
    identical(self, old self)
  }

  claim every other: Routine {
    other == routine or @routines.get(other) == old @routines.get(other)
  }

  claim identical(@bests, old @bests)

  // Nothing is kept of children who would fall at any moment.
  claim identical(self, old self)
    or every moment in 0..=20 { Glimpse(routine, performance.act, moment).is_steady }

  if performance.outcome().verdict is :approved(stars)
      and stars >= @routine_stars(performance.routine) {
    @routines[performance.routine] = BestAct { stars, act: performance.act }
  }
}

// The first scene from this one on that hasn't been passed, going round to the start if need be.
pub fn Progress.unpassed(self, from: Scene = :queue) -> Scene? {
  claim (result is none) == every scene: Scene { @bests.has(scene) }
  claim if result is some(scene) { not @bests.has(scene) }

  later = Scene.all[Int(from)..].first_where(scene => not @bests.has(scene))
  if later is some(scene) { scene } else { Scene.all.first_where(scene => not @bests.has(scene)) }
}

// One routine leads to another, and then back to the scenes. It's none if only the offer is left.
pub fn Progress.after(self, level: Level) -> Level? {
  if level is :moving(_)
      and Routine.all.first_where(each => not @routines.has(each)) is some(next) {
    return Level.moving(next)
  }

  Level.still(try @unpassed(from: if level is :still(scene) { scene } else { :queue }))
}

pub const all_stars = 3 * Scene.all.size

pub fn Progress.total(self) -> Int { Scene.all.sum(scene => @stars(scene)) }

// A perfect interview gets 2%, and each missing star adds half a point.
pub fn Progress.interest_percent(self) -> F64 { 2.0 + F64(all_stars - @total()) / 2.0 }
