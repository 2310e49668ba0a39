// Writes a text's codes by following a plan. The plan only decides how long the message is: every
// plan that can be followed gives a message with the same text.

import ./codes { Action, write_code }
import ./windows { initial_state }

// The action for the character at this byte offset of the text.
pub data Turn { offset: Size, action: Action }

// The plan is in order of offset. A character that has no turn leaves the state alone.
pub fn write(text: Str, plan: [Turn]) -> List<u8> {
  var message = List<u8>(), state = initial_state, rest = text, turns = plan
  message.reserve(text.size + 4)
  loop {
    offset = text.size - rest.size
    char = rest.next_char() else break
    var action = Action.stay
    if turns.first() is some(turn) and turn.offset == offset {
      action = turn.action
      turns = turns[1..]
    }

    // Storing the whole word and dropping what's spare is faster than a loop over its bytes.
    code = write_code(state, char, action)
    end = message.size + code.size
    message.put_le32(code.word)
    message.truncate(end)
    state = code.state
  }

  message
}
