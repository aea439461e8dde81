// All that's worked out from the moment on show: the children, their coat, the adult, and how they
// compare.
import ./game
import ./interview
import ./rules/act { Act }
import ./rules/balance { Balance }
import ./rules/disguise
import ./rules/inspection { Figure }
import ./rules/moments { nearest_cue }
import ./rules/silhouette { Silhouette }
import ./rules/skeleton { Skeleton }
import ./rules/verdict { judge }

pub live stack = game.act.at(game.moment)

// Between two poses, the furniture is that of the nearer one's scene.
pub live scene = game.level.scene(nearest_cue(game.moment))

pub live skeleton = Skeleton(@stack)
pub live outfit = disguise.dress(@stack)
pub live silhouette = Silhouette(@outfit)
pub live figure = Figure(game.level.posture(game.moment))
pub live finding = inspection.inspect(@silhouette, @figure)
pub live gap = @finding?.centimeters() else 0
pub live balance = Balance(@skeleton, game.level.chair())
pub live standard = game.level.standard()
pub live prospect = judge(@balance.is_steady(), @gap, @standard)

// The rules are proved of what they're given. These check, after each event of every test, that
// they're given this stack and this scene, and that a verdict never outlasts its pose.
tested claim @skeleton == Skeleton(@stack) and @outfit == disguise.dress(@stack)

tested claim @finding
  == inspection.inspect(Silhouette(@outfit), Figure(game.level.posture(game.moment)))

tested claim if interview.ruling is some(verdict) {
  verdict == judge(game.level.stands(@stack), @finding?.centimeters() else 0, game.level.standard())
}

tested claim if game.level is :still(_) { game.moment == 0 and game.act == Act(@stack) }
