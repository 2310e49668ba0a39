// The terms in which the planner is proved to make plans that the writer can follow.
//
// Each step of the trail keeps, for the proof alone, the state that its turn leads to. A step then
// only has to agree with the one before it, and a path with its last step.

part of planner

// A path that costs no more than this can take another code without overflowing a Size, whose limit
// is 1 << 56. No path gets near it, since a code is at most 4 bytes and a list has at most 1 << 48
// items.
const cost_ceiling = 1 << 55

// The characters that are searched, and the state in which the trail starts.
spec data Origin { chars: List<Char>, state: State }

spec fn Origin.is_reached_by(self, turns: [Turn]) -> Bool {
  state_after(initial_state, @chars, turns) == some(@state)
}

// The state after a step of the trail, or before the first if there's no step.
spec fn Origin.state_at(self, trail: [Step], step: u16?) -> State? {
  at = step else return @state
  if at < trail.size { trail[at].state } else { none }
}

// Whether each step's turn leads to its state from that of an earlier step.
spec fn Origin.explains(self, trail: [Step]) -> Bool {
  every at, step in trail {
    (step.previous is none or (step.previous is some(previous) and previous < at))
      and @state_at(trail, step.previous) is some(before)
      and step.turn.taken(before, @chars) == some(step.state)
  }
}

spec fn Beam.live(self) -> [Path] { @paths[..@size] }

spec fn Beam.costs_at_most(self, limit: Int) -> Bool {
  every path in @live() { path.cost <= limit }
}

spec fn Beam.is_recorded_in(self, trail: [Step], origin: Origin) -> Bool {
  every path in @live() { origin.state_at(trail, path.last) == some(path.state) }
}

// Whether the committed turns, and then each path's steps, lead to that path's state.
spec fn Trail.leads_to(self, beam: Beam) -> Bool {
  @origin.is_reached_by(@turns)
    and @origin.explains(@steps)
    and beam.is_recorded_in(@steps, @origin)
}

// Whether a path is its parent with one more character.
spec fn Path.follows(self, parent: Path, char: Char) -> Bool {
  @action.reaches(parent.state, Int(char))
    and @state == @action.applied(parent.state, Int(char))
    and @last == parent.last
    and @cost <= parent.cost + 4
}

// Whether the trail has all of a path but its action for the character at `index`.
spec fn Path.is_pending(self, index: Size, trail: [Step], origin: Origin) -> Bool {
  origin.state_at(trail, @last) is some(before)
    and Turn { index, action: @action }.taken(before, origin.chars) == some(@state)
}

proof fn turns_join(state: State, chars: [Char], front: [Turn], back: [Turn]) {
  decreases front.size

  claim if state_after(state, chars, front) is some(middle) {
    state_after(state, chars, front + back) == state_after(middle, chars, back)
  }

  if front.first() is some(turn) and turn.taken(state, chars) is some(next) {
    turns_join(next, chars, front[1..], back)
  }
}
