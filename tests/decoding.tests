import manyscript { decode }
import random
import ./model { plain_decode }

fn decoded(message: [u8]) -> Text? {
  some(decode(message)) catch _ { none }
}

test "the decoder agrees with the plain one" (message: List<u8>) {
  expect decoded(message) == plain_decode(message)
}

test "they agree on every pair of bytes, in a narrow mode and both wide ones" {
  prefixes: List<List<u8>> = [[], [0x06, 0x60, 0x4F], [0x06, 0x00, 0xAC]]
  for prefix in prefixes {
    for pair in 0..0x10000 {
      message = concat([prefix, u16(pair).le_bytes()])
      expect decoded(message) == plain_decode(message)
    }
  }
}

// Uniform bytes seldom change the state twice before they go wrong.
test "they agree on messages that keep changing the state" (seed: u32) {
  var rng = random.new(seed), message = List<u8>()
  for _ in 0..40 {
    message.push(u8(rng.below(if rng.below(2) == 0 { 9 } else { 256 })))
    expect decoded(message) == plain_decode(message)
    _ = decode(message) catch e {
      if e is :not_a_character(offset) { message.truncate(offset) }
    }
  }
}
