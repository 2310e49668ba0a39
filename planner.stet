// Decides where a message should switch, move a window or go wide, by a beam search.
//
// A path is one way to code the text so far. At each character, every path tries the actions that
// reach it, and only the cheapest few results go on. So the work for a character is bounded, and
// the plan is good but not always the best. But one path that goes on is always as good as coding
// the letters of the current alphabet in a byte each, and leaving the state alone for symbols.

part planner/beam, planner/crowding, planner/trail, proofs/planner

import ./alphabet { Alphabet, alphabet_after, is_of_large_script }
import ./codes { Action, is_direct, write_code }
import ./outlook { Outlook }
import ./windows { State, initial_state, slot_count, window_size }
import ./writer { Turn, fits, indexed_chars, state_after }

// Returns the turns for writer.write to take.
pub fn plan(text: Str) -> List<Turn> {
  claim never panics
  claim fits(result, text)

  // A direct character costs every path one byte, so the search leaves those out.
  var chars = List<Char>()
  chars.reserve(text.size / 2)
  for char in text.chars {
    invariant chars + indexed_chars(_rest) == indexed_chars(text)

    if not is_direct(Int(char)) { chars.push(char) }
  }

  var turns = List<Turn>(), trail = List<Step>(), beam = Beam.at(initial_state)
  var index = beam.count_settled(chars), next_thinning = 0
  var in_use: Alphabet? = none
  spec var origin = Origin { chars, state: initial_state }
  while index < chars.size {
    // The short trail is why a u16 can name a step, and commit needs a path to follow.
    invariant 0 <= index <= chars.size and trail.size < trail_limit and beam.size > 0
    invariant origin.chars == chars and origin.is_reached_by(turns)
    invariant origin.explains(trail) and beam.is_recorded_in(trail, origin)
    invariant beam.costs_at_most(4 * index)

    char = chars[index]
    later = chars[index + 1..]
    before = beam
    beam = before.after(char, Outlook(char, later))
    if beam.size == beam_width and index >= next_thinning {
      beam.thin_out(later.first_items(thinning_horizon))
      next_thinning = index + thinning_interval
    }

    in_use = alphabet_after(in_use, char)
    if in_use is some(letters) { beam.keep_plain_path(before, char, letters) }

    beam.record(index, edit trail, proof_only(origin))
    if trail.size >= trail_limit {
      beam.commit(edit trail, edit turns, proof_only(origin))
      spec origin = Origin { chars, state: beam.paths[0].state }
    }

    index += 1 + beam.count_settled(later)
  }

  beam.commit(edit trail, edit turns, proof_only(origin))
  turns
}
