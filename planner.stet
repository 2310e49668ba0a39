// Decides where a message should switch, move a window or go wide, by a beam search.
//
// A path is one way to code the text so far. At each character, every path tries the actions that
// reach it, and only the cheapest few results go on (planner/beam.stet). So the work for a
// character is bounded, and the plan is good but not always the best. Three rescues keep a path
// that will only pay later from being lost (planner/crowding.stet), and a trail has the turns that
// each path took (planner/trail.stet).

part planner/beam, planner/crowding, planner/trail, proofs/planner

import ./alphabet { Alphabet, alphabet_after, is_of_large_script }
import ./codes { Action, is_direct, write_code }
import ./outlook { Outlook }
import ./windows { State, initial_state, slot_count, window_size }
import ./writer { Turn, fits, indexed_chars, state_after }

// Returns the turns for writer.write to take.
pub fn plan(text: Str) -> List<Turn> {
  claim never panics
  claim fits(result, text)

  chars = searched_chars(text)
  var beam = Beam.at(initial_state), rescuer = Rescuer {}, trail = Trail(proof_only(chars))
  var index = beam.count_settled(chars)
  while index < chars.size {
    // Committing needs a path to follow.
    invariant 0 <= index <= chars.size and beam.size > 0
    invariant beam.costs_at_most(4 * index)
    invariant trail.origin.chars == chars and trail.leads_to(beam)

    // The short trail is why a u16 can name a step.
    invariant trail.steps.size < trail_limit

    char = chars[index]
    later = chars[index + 1..]
    before = beam
    beam = before.after(char, Outlook(char, later))
    rescuer.rescue(edit beam, before, index, char, later)
    trail.record(edit beam, index)
    if trail.is_full() { trail.commit(edit beam) }
    index += 1 + beam.count_settled(later)
  }

  trail.commit(edit beam)
  trail.turns
}

// A direct character costs every path one byte, so the search leaves those out.
fn searched_chars(text: Str) -> List<Char> {
  claim never panics
  claim result == indexed_chars(text)

  var chars = List<Char>()
  chars.reserve(text.size / 2)
  for char in text.chars {
    invariant chars + indexed_chars(_rest) == indexed_chars(text)

    if not is_direct(Int(char)) { chars.push(char) }
  }

  chars
}
