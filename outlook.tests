import ./windows

fn positions_for(char: Char, later: Str) -> List<Position> {
  var positions = List<Position>()
  Outlook(char, later.char_list())
    .each_useful_position(windows.initial_state, position => { positions.push(position) })

  positions
}

test "the outlook sees 32 characters ahead, and no further" {
  expect positions_for('α', "你".repeat(31) + "β") == [0x1C]
  expect positions_for('α', "你".repeat(32) + "β") == []
}
