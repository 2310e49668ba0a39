// Remembers the turns that each path has taken, until the search commits to one of them.

part of planner

// Once the trail has this many steps, the search commits to its cheapest path, to bound its memory.
const trail_limit = 4096

// One turn of a path, and where in the trail its previous one is. Paths share their early steps.
data Step { turn: Turn, previous: u16?, state: ProofOnly<State> }

// Adds to the trail the turns that the paths took for this character.
fn Beam.record(edit self, index: Size, edit trail: List<Step>, origin: ProofOnly<Origin>) {
  proved require trail.size < trail_limit, origin.explains(trail)
  proved require every path in @live() { path.is_pending(index, trail, origin) }

  claim never panics
  claim @size == old @size, trail.size <= old trail.size + beam_width
  claim every i in 0..@size { @paths[i].cost == old @paths[i].cost }
  claim origin.explains(trail) and @is_recorded_in(trail, origin)

  for edit path in @paths[..@size] {
    if path.action is :stay { continue }
    trail.push(Step {
      turn: Turn { index, action: path.action },
      previous: path.last,
      state: proof_only(path.state),
    })

    path.last = u16(trail.size - 1)
  }
}

// Appends the cheapest path's turns, and starts again from where it ends.
fn Beam.commit(
  edit self,
  edit trail: List<Step>,
  edit turns: List<Turn>,
  origin: ProofOnly<Origin>,
) {
  proved require @size > 0, trail.size < trail_limit + beam_width
  proved require origin.is_reached_by(turns), origin.explains(trail), @is_recorded_in(trail, origin)

  claim never panics
  claim self == Beam.at(old @paths[0].state) and trail.is_empty()
  claim Origin { chars: origin.chars, state: @paths[0].state }.is_reached_by(turns)

  first = turns.size
  var wanted = @paths[0].last
  for at, step in reverse trail {
    invariant if wanted is some(next) { next < at }
    invariant origin.state_at(trail, wanted) is some(state)
      and state_after(state, origin.chars, turns[first..].reversed()) == some(@paths[0].state)

    if wanted != u16(at) { continue }
    turns.push(step.turn)
    wanted = step.previous
  }

  turns[first..].reverse()
  proof turns_join(initial_state, origin.chars, old turns, turns[first..])
  trail.clear()
  self = Beam.at(@paths[0].state)
}
