// Decides how the carton stands: which panel is underneath, and which way it's turned.
import unicode
import ./folding { Poses, all_folds_are_made, first_tear, fold }
import ./pattern { PanelId, Pattern }
import ./space { Point, Pose, Side }

// What the command line asked for. Each is a panel's name or number.
pub data Choice { base: Text? = none, front: Text? = none }

pub data Stance {
  base: PanelId,
  is_base_guessed: Bool,
  front: PanelId?,  // None if no panel was chosen to face the front.
  base_pose: Pose,
}

pub data BadChoice { message: Text }

pub fn choose(pattern: Pattern, choice: Choice) -> Stance {
  // The labels and the names of the sides are only right if the carton really stands this way.
  claim if succeeds {
    pattern.panels.get(result.base) is some(base)
      and not base.is_tab
      and result.base_pose.facing() == :bottom
  }

  claim if succeeds and result.front is some(front) {
    fold(pattern.panels, result.base, result.base_pose).get(front) is some(pose)
      and pose.facing() == :front
  }

  // A guess never lays the panel named front flat, unless the carton tears and so has no shape.
  claim if succeeds
      and result.is_base_guessed
      and named(pattern, "front").first() is some(named_front) {
    poses = fold(pattern.panels, result.base, result.base_pose)
    if all_folds_are_made(pattern.panels, poses) and poses.get(named_front) is some(pose) {
      pose.facing() is not :top | :bottom
    }
  }

  chosen_base = given_base(pattern, choice)
  base = chosen_base else largest_panel(pattern)
  if pattern.panels[base].is_tab {
    fail BadChoice { message: "the base can't be a glue tab, as panel {pattern.title(base)} is" }
  }

  unturned = Stance {
    base,
    is_base_guessed: chosen_base is none,
    front: none,
    base_pose: base_pose_for(:front),
  }

  chosen_front = given_front(pattern, choice) else return unturned
  (stance, poses) = turn_to_front(pattern, unturned, chosen_front)

  // A carton that tears has no shape to object to, so its tear is reported instead.
  if objection(pattern, choice, stance, poses) is some(message)
      and first_tear(pattern.panels, poses) is none {
    fail BadChoice { message }
  }

  stance
}

// The panel that the command line chooses as the base, or else the drawing.
fn given_base(pattern: Pattern, choice: Choice) -> PanelId? {
  if choice.base is some(wanted) { return find_panel(pattern, wanted) }
  named(pattern, "base").first() else named(pattern, "bottom").first()
}

fn given_front(pattern: Pattern, choice: Choice) -> PanelId? {
  if choice.front is some(wanted) { return find_panel(pattern, wanted) }
  named(pattern, "front").first()
}

const corner = Point { x: 0, y: 0, z: 0 }

// How the base lies, print down, to bring a side of the unturned carton round to the front. In the
// unturned carton, the base's upper edge is at the front. No turn helps the top or the bottom.
table base_pose_for(side: Side) -> Pose {
  :front or :top or :bottom => Pose { origin: corner, across: :right, down: :back }
  :left                     => Pose { origin: corner, across: :back, down: :left }
  :back                     => Pose { origin: corner, across: :left, down: :front }
  :right                    => Pose { origin: corner, across: :front, down: :right }
}

// Turns the carton so that the panel is its front, unless the panel lies flat or is loose. Returns
// the stance, and where the panels then are.
fn turn_to_front(pattern: Pattern, unturned: Stance, panel: PanelId) -> (Stance, Poses) {
  var stance = unturned, poses = fold(pattern.panels, unturned.base, unturned.base_pose)
  if poses.get(panel) is some(pose) and pose.facing() is :left | :back | :right {
    stance.base_pose = base_pose_for(pose.facing())
    poses = fold(pattern.panels, stance.base, stance.base_pose)
  }

  if poses.get(panel) is some(pose) and pose.facing() == :front { stance.front = panel }
  (stance, poses)
}

// The first reason to refuse a stance, if there's any.
fn objection(pattern: Pattern, choice: Choice, stance: Stance, poses: Poses) -> Text? {
  // If the panel named front would lie flat, the largest panel isn't the base that was meant. That
  // holds even if --front chooses another.
  if stance.is_base_guessed
      and named(pattern, "front").first() is some(named_front)
      and poses.get(named_front) is some(pose)
      and not pose.is_wall() {
    return "standing on the largest panel would make panel {pattern.title(named_front)}"
      + " face the {pose.facing().name}: name a panel \"base\", or use --base"
  }

  if choice.front is some(wanted) and stance.front is none {
    return "the front has to be a wall, and \"{wanted}\" doesn't fold into one"
  }

  none
}

fn named(pattern: Pattern, name: Str) -> List<PanelId> {
  key = unicode.name_key(name)
  pattern.ids().filter(id => unicode.name_key(pattern.panels[id].name) == key)
}

fn find_panel(pattern: Pattern, wanted: Str) -> PanelId {
  if wanted.to_int() is some(number) and 1 <= number <= pattern.panels.size { return number - 1 }

  match named(pattern, wanted) {
    [id] => id
    [] => fail BadChoice { message: "no panel is called \"{wanted}\"" }
    several => {
      numbers = several.map(id => "{id + 1}").join(", ")
      fail BadChoice { message: "several panels are called \"{wanted}\": choose from {numbers}" }
    }
  }
}

fn largest_panel(pattern: Pattern) -> PanelId {
  pattern.panels.find_max_by(panel => (not panel.is_tab, panel.squares.size))
    else panic("a pattern has a panel")
}
