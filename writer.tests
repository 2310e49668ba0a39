test "a plan's turns are taken at their characters" {
  expect write("да", []) == [0x01, 0x34, 0x01, 0x30]
  expect write("é да", [Turn { index: 1, action: :switch(1) }]) == [0xC9, ' ', 0x01, 0xB4, 0xB0]
  expect write("αβ", [Turn { index: 0, action: :move(0x1C) }]) == [0x04, 0x31, 0x0E, 0xB2]
  expect write("😀😁", [Turn { index: 0, action: :move(0xFB0) }]) == [0x05, 0x00, 0xD8, 0x07, 0x81]
  expect write("你 好", [Turn { index: 0, action: :widen }]) == [0x06, 0x60, 0x4F, ' ', 0xAD, 0x7D]
}

test "a turn that doesn't reach its character is refused" {
  action = each(Action.switch(1), :move(0x1C), :widen)
  expect write("é😀", [Turn { index: 1, action }]) fails WrongTurn { index: 1 }
}
