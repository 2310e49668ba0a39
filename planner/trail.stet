// Remembers the turns that each path has taken, until the search commits to one of them.

part of planner

// Once the trail has this many steps, the search commits to its cheapest path, to bound its memory.
const trail_limit = 4096

// One turn of a path, and where in the trail its previous one is. Paths share their early steps.
data Step { turn: Turn, previous: u16?, state: ProofOnly<State> }

// `turns` are those that the search has committed to, and `steps` are the ones that any path has
// taken since.
type Trail { turns: List<Turn>, steps: List<Step>, origin: ProofOnly<Origin> }

fn Trail.new(chars: ProofOnly<[Char]>) -> Trail {
  Trail { turns: [], steps: [], origin: proof_only(Origin { chars, state: initial_state }) }
}

fn Trail.is_full(self) -> Bool { @steps.size >= trail_limit }

// Adds the turns that the paths took for the character at `index`.
fn Trail.record(edit self, edit beam: Beam, index: Size) {
  proved require @steps.size < trail_limit, @origin.explains(@steps)
  proved require every path in beam.live() { path.is_pending(index, @steps, @origin) }

  claim never panics
  claim beam.size == old beam.size, @steps.size <= old @steps.size + beam_width
  claim every i in 0..beam.size { beam.paths[i].cost == old beam.paths[i].cost }
  claim @origin.explains(@steps) and beam.is_recorded_in(@steps, @origin)

  for edit path in beam.paths[..beam.size] {
    if path.action is :stay { continue }
    @steps.push(Step {
      turn: Turn { index, action: path.action },
      previous: path.last,
      state: proof_only(path.state),
    })

    path.last = u16(@steps.size - 1)
  }
}

// Appends the cheapest path's turns, and starts the beam again from where that path ends.
fn Trail.commit(edit self, edit beam: Beam) {
  proved require beam.size > 0, @steps.size < trail_limit + beam_width, @leads_to(beam)

  claim never panics
  claim beam == Beam.at(old beam.paths[0].state) and @steps.is_empty()
  claim @origin.chars == old @origin.chars and @leads_to(beam)

  cheapest = beam.paths[0]
  first = @turns.size
  var wanted = cheapest.last
  for at, step in reverse @steps {
    invariant if wanted is some(next) { next < at }
    invariant @origin.state_at(@steps, wanted) is some(state)
      and state_after(state, @origin.chars, @turns[first..].reversed()) == some(cheapest.state)

    if wanted != u16(at) { continue }
    @turns.push(step.turn)
    wanted = step.previous
  }

  @turns[first..].reverse()
  proof turns_join(initial_state, @origin.chars, old @turns, @turns[first..])
  @steps.clear()
  @origin = proof_only(Origin { chars: @origin.chars, state: cheapest.state })
  beam = Beam.at(cheapest.state)
}
