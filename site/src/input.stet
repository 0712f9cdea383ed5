// What the player is holding: keys, the mouse or fingers.
import ./camera { Point }
import ./flea { Controls, Steering }
import ./prizes { Prize }
import ./shows { Show }
import ./spot { Spot }

type Command = left | right | back | front | dive

// These are physical keys, so WASD keeps its shape on any layout.
table command_of(code: Str) -> Command? {
  "ArrowLeft" or "KeyA"  => :left
  "ArrowRight" or "KeyD" => :right
  "ArrowUp" or "KeyW"    => :back
  "ArrowDown" or "KeyS"  => :front
  "Space"                => :dive
  else                   => none
}

var held_keys = Set<Text>()
var pointed_spot: Spot? = none
var diving_pointers = Set<Int>()

// A dive key that has been down since a dive was taken back keeps repeating, but doesn't dive.
var is_dive_key_spent = false

pub live controls = Controls {
  steering: steering(),
  holds_dive: @diving_pointers.size > 0 or (is_held(:dive) and not @is_dive_key_spent),
}

fn steering() -> Steering {
  direction = Spot { x: axis(:left, :right), y: axis(:back, :front) }
  if direction.length() > 0.0 { return :along(direction) }
  if @pointed_spot is some(spot) { :toward(spot) } else { :hover }
}

fn is_held(command: Command) -> Bool { @held_keys.any(code => command_of(code) == command) }

fn axis(less: Command, more: Command) -> F64 {
  if is_held(less) == is_held(more) { 0.0 } else if is_held(more) { 1.0 } else { -1.0 }
}

pub fn hold_key(event: KeyEvent) {
  command = command_of(event.code) else return
  event.prevent_default()
  @held_keys.add(event.code)
  if command == :dive and not event.repeat { @is_dive_key_spent = false }

  // Otherwise she would fly back to the resting mouse as soon as the key was let go.
  if command != :dive { @pointed_spot = none }
}

pub fn release_key(event: KeyEvent) {
  // Some browsers would click the focused button as Space comes up.
  if @held_keys.swap_remove(event.code) { event.prevent_default() }
}

pub fn point(event: PointerEvent, show: Show) {
  scale = camera.width / event.width
  @pointed_spot = spot_meant_by(Point { x: event.x * scale, y: event.y * scale }, show)
}

// Someone who points at a prize means the spot that it hangs over.
fn spot_meant_by(pointer: Point, show: Show) -> Spot {
  for prize in Prize.all {
    spot = show.globe(prize).spot
    if camera.middle_of(prize, spot).distance_to(pointer) < camera.globe_reach { return spot }
  }

  camera.spot_at(pointer).limited_to(1.0)
}

pub fn begin_dive(event: PointerEvent) { @diving_pointers.add(event.id) }

pub fn end_dive(event: PointerEvent) { @diving_pointers.swap_remove(event.id) }

// She stays where she's been put back until the player points again, and dives only for a fresh
// press. Held keys go on steering.
pub fn wait_for_fresh_dive() {
  @is_dive_key_spent = true
  @pointed_spot = none
  @diving_pointers.clear()
}

pub fn release_all() {
  @held_keys.clear()
  @pointed_spot = none
  @diving_pointers.clear()
}
