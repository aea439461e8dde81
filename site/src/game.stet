// The scene that's being played, and the stack as the player has it.
import extra/undo
import ./rules/balance { Balance }
import ./rules/disguise
import ./rules/inspection { Figure }
import ./rules/progress { Best }
import ./rules/scenes { Scene }
import ./rules/silhouette { Silhouette }
import ./rules/skeleton { Skeleton }
import ./rules/stack { Stack }
import ./rules/verdict { Standard, Verdict, judge }
import ./savings

pub var scene = savings.progress.unpassed() else Scene.queue
pub var stack = starting_stack(@scene)

// This is none while the player is posing the children, and any change to them takes it back.
pub var ruling: Verdict? = none

// Someone who hasn't yet passed the first scene is told what to do without having to ask.
pub var shows_hint = is_newcomer(@scene)

// The pose that each scene was left in.
var drafts = Map<Scene, Stack>()

// Only stacks that stood are kept, so Undo always goes back to safety.
var history = undo.History<Stack>.new()

// The stack as it was when a drag began, which makes the whole drag one step to undo.
pub var before_gesture: Stack? = none

pub live skeleton = Skeleton(@stack)
pub live outfit = disguise.dress(@stack)
pub live silhouette = Silhouette(@outfit)
pub live figure = Figure(@scene.posture())
pub live finding = inspection.inspect(@silhouette, @figure)
pub live gap = @finding?.centimeters() else 0
pub live balance = Balance(@skeleton, @scene.chair())
pub live standard = Standard.still
pub live prospect = judge(@balance.is_steady(), @gap, @standard)
pub live has_fallen = @ruling is some(:tumbled)
pub live can_undo = @history.can_undo()

// The rules are proved of what they're given. These check, after each event of every test, that
// they're given this stack and this scene, and that a verdict never outlasts its pose.
tested claim @skeleton == Skeleton(@stack) and @outfit == disguise.dress(@stack)
tested claim @finding == inspection.inspect(Silhouette(@outfit), Figure(@scene.posture()))

tested claim if @ruling is some(verdict) {
  verdict == judge(stands(@stack, @scene), @finding?.centimeters() else 0, @standard)
}

fn is_newcomer(setting: Scene) -> Bool { setting == :queue and savings.progress.stars(:queue) == 0 }

fn stands(posed: Stack, setting: Scene) -> Bool {
  Balance(Skeleton(posed), setting.chair()).is_steady()
}

// A saved pose may have been edited by hand, so it's only used if it stands.
fn starting_stack(setting: Scene) -> Stack {
  best = savings.progress.bests.get(setting) else return setting.opening()
  if stands(best.stack, setting) { best.stack } else { setting.opening() }
}

// Shows a stack as part of a gesture that's still going on.
pub fn preview(take next: Stack) {
  if @before_gesture is none { @before_gesture = @stack }
  @stack = next
  resume()
}

pub fn finish_gesture() {
  before = @before_gesture.take() else return
  if stands(before, @scene) and before != @stack { @history.record(before) }
}

pub fn cancel_gesture() {
  if @before_gesture.take() is some(before) { @stack = before }
}

pub fn change(take next: Stack) {
  finish_gesture()
  preview(next)
  finish_gesture()
}

pub fn step_back() {
  finish_gesture()
  @history.undo(edit @stack)
  resume()
}

pub fn face_banker() {
  finish_gesture()
  @ruling = @prospect
  if @prospect is :approved(stars) { savings.record(@scene, Best { stars, stack: @stack }) }
}

pub fn toggle_hint() { @shows_hint = not @shows_hint }

pub fn resume() { @ruling = none }

pub fn open(next: Scene) {
  if next == @scene { return }

  finish_gesture()
  if not @balance.is_steady() { step_back() }
  @drafts[@scene] = @stack
  enter(next)
}

pub fn begin_again() {
  savings.forget()
  @drafts.clear()
  enter(:queue)
}

fn enter(next: Scene) {
  @scene = next
  @stack = @drafts.get(next) else starting_stack(next)
  @history.clear()
  @shows_hint = is_newcomer(next)
  resume()
}
