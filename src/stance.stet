// Decides how the carton stands: which panel is underneath, and which way it's turned.
import unicode
import ./folding { all_folds_are_made, first_tear, fold }
import ./pattern { PanelId, Pattern }
import ./space { Point, Pose, Side }

// What the command line asked for. Each is a panel's name or number.
pub data Choice { base: Text? = none, front: Text? = none }

pub data Stance {
  base: PanelId,
  is_base_guessed: Bool,
  front: PanelId?,  // None if no panel was chosen to face the front.
  base_pose: Pose,
}

pub data BadChoice { message: Text }

pub fn choose(pattern: Pattern, choice: Choice) -> Stance {
  // The labels and the names of the sides are only right if the carton really stands this way.
  claim if succeeds {
    pattern.panels.get(result.base) is some(base)
      and not base.is_tab
      and result.base_pose.facing() == :bottom
  }

  claim if succeeds and result.front is some(front) {
    fold(pattern.panels, result.base, result.base_pose).get(front) is some(pose)
      and pose.facing() == :front
  }

  // A guess never lays the panel named front flat, unless the carton tears and so has no shape.
  claim if succeeds and result.is_base_guessed and named(pattern, "front").first() is some(front) {
    poses = fold(pattern.panels, result.base, result.base_pose)
    if all_folds_are_made(pattern.panels, poses) and poses.get(front) is some(pose) {
      pose.facing() is not :top | :bottom
    }
  }

  chosen_base = if choice.base is some(wanted) {
    find_panel(pattern, wanted)
  } else {
    named(pattern, "base").first() else named(pattern, "bottom").first()
  }

  base = chosen_base else largest_panel(pattern)
  if pattern.panels[base].is_tab {
    fail BadChoice { message: "the base can't be a glue tab, as panel {pattern.title(base)} is" }
  }

  front = if choice.front is some(wanted) {
    find_panel(pattern, wanted)
  } else {
    named(pattern, "front").first()
  }

  turned = front.map(id => turn_to_front(pattern, base, id)) else none
  base_pose = turned else base_poses[0]
  if chosen_base is none { check_guess(pattern, base, base_pose) }

  if turned is none and choice.front is some(wanted) and not tears(pattern, base) {
    fail BadChoice { message: "the front has to be a wall, and \"{wanted}\" doesn't fold into one" }
  }

  Stance {
    base,
    is_base_guessed: chosen_base is none,
    front: if turned is none { none } else { front },
    base_pose,
  }
}

// If the panel named front would lie flat, the largest panel isn't the base that was meant.
fn check_guess(pattern: Pattern, base: PanelId, base_pose: Pose) {
  front = named(pattern, "front").first() else return
  poses = fold(pattern.panels, base, base_pose)
  pose = poses.get(front) else return
  if pose.is_wall() or first_tear(pattern.panels, poses) is not none { return }

  fail BadChoice {
    message: "standing on the largest panel would make panel {pattern.title(front)}"
      + " face the {pose.facing().name}: name a panel \"base\", or use --base",
  }
}

const corner = Point { x: 0, y: 0, z: 0 }

// The four ways to lie with the print downward. In the first, the base's upper edge is at the
// front.
const base_poses = [
  Pose { origin: corner, across: :right, down: :back },
  Pose { origin: corner, across: :back, down: :left },
  Pose { origin: corner, across: :left, down: :front },
  Pose { origin: corner, across: :front, down: :right },
]

fn turn_to_front(pattern: Pattern, base: PanelId, front: PanelId) -> Pose? {
  base_poses.first_where(
    base_pose => fold(pattern.panels, base, base_pose).get(front) is some(pose)
      and pose.facing() == :front
  )
}

// A carton that tears has no shape, so there's no saying which panels are walls.
fn tears(pattern: Pattern, base: PanelId) -> Bool {
  first_tear(pattern.panels, fold(pattern.panels, base, base_poses[0])) is not none
}

fn named(pattern: Pattern, name: Str) -> List<PanelId> {
  key = unicode.name_key(name)
  pattern.ids().filter(id => unicode.name_key(pattern.panels[id].name) == key)
}

fn find_panel(pattern: Pattern, wanted: Str) -> PanelId {
  if wanted.to_int() is some(number) and 1 <= number <= pattern.panels.size { return number - 1 }

  match named(pattern, wanted) {
    [id] => id
    [] => fail BadChoice { message: "no panel is called \"{wanted}\"" }
    several => {
      numbers = several.map(id => "{id + 1}").join(", ")
      fail BadChoice { message: "several panels are called \"{wanted}\": choose from {numbers}" }
    }
  }
}

fn largest_panel(pattern: Pattern) -> PanelId {
  pattern.panels.find_max_by(panel => (not panel.is_tab, panel.squares.size))
    else panic("a pattern has a panel")
}
