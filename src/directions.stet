// Directions, the habits that spoil them, and how to spoil them in advance so that the habits
// put them right.
import ./rules
import ./streets { Corner, Heading, Side, Walk }

// The dentist's is where the bakery used to be.
pub type Landmark = cantina | church | bakery | dentist

// "From the church, two blocks north, turn left, three blocks."
pub data Directions { from: Landmark, heading: Heading, first: Int, turn: Side, second: Int }

// The right directions from a landmark, which stands at `start`, to `goal`.
pub fn between(from: Landmark, start: Corner, goal: Corner, is_across_first: Bool) -> Directions {
  claim result.from == from and rules.leads_to(result, start, goal)

  across = streets.run_across(start, goal)
  along = streets.run_along(start, goal)
  (first, second) = if is_across_first { (across, along) } else { (along, across) }
  turn: Side = if first.heading.turned(:left) == second.heading { :left } else { :right }
  Directions { from, heading: first.heading, first: first.blocks, turn, second: second.blocks }
}

// Walks from `here` to the landmark, which stands at `start`, and then does exactly as told.
pub fn Directions.follow(self, here: Corner, start: Corner) -> Walk {
  claim result.start == here and rules.leads_to(self, start, result.end)
  claim result.strides.size == here.blocks_to(start) + @first.abs() + @second.abs()

  var walk = streets.shortest_walk(here, start)
  walk.go(:first, @heading, @first)
  walk.go(:second, walk.facing.turned(@turn), @second)
  walk
}

pub proof fn right_directions_arrive(
  here: Corner,
  from: Landmark,
  start: Corner,
  goal: Corner,
  is_across_first: Bool,
) {
  claim between(from, start, goal, is_across_first).follow(here, start).end == goal
}

pub table Habit | summary: Str {
  mirror        | "swaps left and right"
  old_bakery    | "goes by the old bakery"
  about_face    | "goes the opposite way"
  weathercock   | "is a quarter turn out"
  transposer    | "swaps the numbers"
  overshoot     | "adds one at the end"
  shortcut      | "takes one off first"
}

// What someone with this habit makes of the directions.
pub fn Habit.amend(self, heard: Directions) -> Directions {
  claim rules.is_true_to_habit(self, heard, result)

  // A habit is dependable. It only sleeps if there's no bakery to move, or the numbers are equal.
  claim (result == heard) == match self {
    :old_bakery => heard.from is :cantina | :church
    :transposer => heard.first == heard.second
    else => false
  }

  match self {
    :mirror => Directions { ..heard, turn: heard.turn.other() }
    :old_bakery => Directions { ..heard, from: confused_with(heard.from) }
    :about_face => Directions { ..heard, heading: heard.heading.opposite() }
    :weathercock => Directions { ..heard, heading: heard.heading.turned(:right) }
    :transposer => Directions { ..heard, first: heard.second, second: heard.first }
    :overshoot => Directions { ..heard, second: heard.second + 1 }
    :shortcut => Directions { ..heard, first: heard.first - 1 }
  }
}

table confused_with(landmark: Landmark) -> Landmark {
  :bakery  => :dentist
  :dentist => :bakery
  :cantina => :cantina
  :church  => :church
}

// What to tell someone with this habit, so that they'll say `wanted`.
pub fn Habit.undo(self, wanted: Directions) -> Directions {
  claim @amend(result) == wanted

  match self {
    :mirror | :old_bakery | :about_face | :transposer => @amend(wanted)
    :weathercock => Directions { ..wanted, heading: wanted.heading.turned(:left) }
    :overshoot => Directions { ..wanted, second: wanted.second - 1 }
    :shortcut => Directions { ..wanted, first: wanted.first + 1 }
  }
}

// So a listener who knows the habit can tell what was meant.
pub proof fn habits_can_be_seen_through(habit: Habit, meant: Directions) {
  claim habit.undo(habit.amend(meant)) == meant
}

// Passes the directions down a line of helpers, and returns what comes out at the end.
pub fn amend_all(habits: [Habit], heard: Directions) -> Directions {
  last = habits.last() else return heard
  last.amend(amend_all(habits[..habits.size - 1], heard))
}

// What to tell the first of a line of helpers, so that the last will say `wanted`.
pub fn undo_all(habits: [Habit], wanted: Directions) -> Directions {
  claim amend_all(habits, result) == wanted

  last = habits.last() else return wanted
  undo_all(habits[..habits.size - 1], last.undo(wanted))
}
