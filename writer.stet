// Writes a text's codes by following a plan. The plan only decides how long the message is: every
// plan that can be followed gives a message with the same text.

part proofs/writer

import ./codes { Action, append_code, append_direct, is_direct, meaning_of, write_code }
import ./windows { State, initial_state }

// The action for one character. The index counts only the characters that aren't direct.
pub data Turn { index: Size, action: Action }

// A turn whose action doesn't reach its character, as when the plan was made for another text.
pub data WrongTurn { index: Size }

// The plan is in order of index. A character that has no turn leaves the state alone.
pub fn write(text: Str, plan: [Turn]) -> List<u8> fails WrongTurn {
  claim never panics
  claim if fits(plan, text) { succeeds }
  claim if succeeds {
    meaning_of(initial_state, result) is some(meaning) and meaning.text == text.bytes
  }

  var message = List<u8>(), state = initial_state, turns = plan, index = 0
  spec chars = indexed_chars(text)
  message.reserve(text.size + 4)
  for char in text.chars {
    invariant meaning_of(initial_state, message) is some(done)
      and done.state == state
      and done.text + _rest.bytes == text.bytes
    invariant 0 <= index <= chars.size and chars[index..] == indexed_chars(_rest)
    invariant if fits(plan, text) { state_after(state, chars, turns) is not none }

    if is_direct(Int(char)) {
      proof append_direct(initial_state, message, state, char)
      message.push(u8(Int(char)))
      continue
    }

    var action = Action.stay
    if turns.first() is some(turn) and turn.index == index {
      if not turn.action.reaches(state, Int(char)) { fail WrongTurn { index: turn.index } }
      action = turn.action
      turns = turns[1..]
    }

    // Storing the whole word and dropping what's spare is faster than a loop over its bytes.
    code = write_code(state, char, action)
    proof append_code(initial_state, message, state, char, code)
    end = message.size + code.size
    message.put_le32(code.word)
    message.truncate(end)
    state = code.state
    index += 1
  }

  message
}
