// What it means for the writer to be able to follow a plan.

part of writer

// The characters that a turn's index counts.
pub spec fn indexed_chars(text: Str) -> [Char] {
  text.chars.remaining().filter(char => not is_direct(Int(char)))
}

// The state after a turn, or none if it doesn't reach its character.
pub spec fn Turn.taken(self, state: State, chars: [Char]) -> State? {
  char = try chars.get(@index)
  if @action.reaches(state, Int(char)) { @action.applied(state, Int(char)) } else { none }
}

// The state after all of these turns, or none if one of them doesn't reach its character.
pub spec fn state_after(state: State, chars: [Char], turns: [Turn]) -> State? {
  decreases turns.size

  turn = turns.first() else return state
  state_after(try turn.taken(state, chars), chars, turns[1..])
}

// Whether each of a plan's turns reaches its character, from where the turns before it end.
pub spec fn fits(plan: [Turn], text: Str) -> Bool {
  state_after(initial_state, indexed_chars(text), plan) is not none
}
