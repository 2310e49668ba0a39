import manyscript { decode, encode, split }
import random
import ./plain_format { Verdict, plain_decode }

fn decoded(message: [u8]) -> Verdict {
  Verdict.text(decode(message)) catch e {
    match e {
      :truncated(offset) => :truncated(offset)
      :not_a_character(offset) => :not_a_character(offset)
    }
  }
}

test "the decoder agrees with the plain one on any bytes" (message: List<u8>) {
  expect decoded(message) == plain_decode(message)
}

test "both decoders agree on every pair of bytes, in a narrow mode and both wide ones" {
  prefixes: List<List<u8>> = [[], [0x06, 0x60, 0x4F], [0x06, 0x00, 0xAC]]
  for prefix in prefixes {
    for pair in 0..0x10000 {
      message = concat([prefix, u16(pair).le_bytes()])
      expect decoded(message) == plain_decode(message)
    }
  }
}

// The codes that follow show where each window is, and the mode.
test "both decoders agree on the longer codes, and on the state that each one leaves" {
  after: List<u8> = [0x00, 0x00, 0x01, 0x00, 0x02, 0x00, 0x03, 0x00, 0x80, 0x20]
  starts: List<List<u8>> = [[0x04], [0x06], [0x07], [0x05, 0x00], [0x05, 0xFF], [0x08, 0xFF]]
  for start in starts {
    for pair in 0..0x10000 {
      message = concat([start, u16(pair).le_bytes(), after])
      expect decoded(message) == plain_decode(message)
    }
  }
}

// Uniform bytes seldom change the state twice before they go wrong.
test "both decoders agree on messages that keep changing the state" (seed: u32) {
  var rng = random.new(seed), message = List<u8>()
  for _ in 0..40 {
    message.push(u8(rng.below(if rng.below(2) == 0 { 9 } else { 256 })))
    expect decoded(message) == plain_decode(message)
    _ = decode(message) catch e {
      if e is :not_a_character(offset) { message.truncate(offset) }
    }
  }
}

test "both decoders agree on a real message that's cut anywhere, or has any one byte changed" {
  text = "Jo: дé да αβγδ 你好吗 가각 😂😂😂😂😂 \u{10FFFF}\u{200D}ሰ"
  message = each(encode(text), concat([[0x7F], text]))
  for at in 0..message.size {
    expect decoded(message[..at]) == plain_decode(message[..at])
    var changed = copy message
    for byte in 0..0x100 {
      changed[at] = u8(byte)
      expect decoded(changed) == plain_decode(changed)
    }
  }
}

test "both decoders agree on verbatim messages that end in bytes from the edges of UTF-8's ranges" {
  edges: List<u8> = [
    0x7F, 0x80, 0x8F, 0x90, 0x9F, 0xA0, 0xBF, 0xC1, 0xC2, 0xDF, 0xE0, 0xE1, 0xED, 0xEF, 0xF0, 0xF1,
    0xF4, 0xF5,
  ]

  size = each(1..=4)
  for n in 0..edges.size.pow(size) {
    ending = List.filled_by(size, i => edges[n / edges.size.pow(i) % edges.size])
    message = concat([[0x7F], "д", ending])
    expect decoded(message) == plain_decode(message)
  }
}

test "a message that an earlier planner wrote still reads the same" {
  sent: List<u8> = [
    0x06, 0x48, 0xC5, 0x85, 0x55, ' ', 0xD8, 0x2F, 0xFB, 0x64, 0xD2, 0x0F, 0xD8, 0x2F,
  ]
  expect decode(sent) == "안녕 Я❤\u{FE0F}Я"
}

// README.md warns of what this test and the next two show.
test "parts have to be decoded before they're joined" {
  messages = split("Цілую! Mañana", 8).map(part => part.message)
  expect messages.map(message => decode(message)).join("") == "Цілую! Mañana"
  expect decode(messages.join([])) == "Цілую! Maёana"
}

test "padding is read as part of the message" {
  expect decode(encode("Hello!") + [0, 0]) == "Hello!\u{A0}"
  expect decode(encode("Hello!") + [0]) fails :truncated(6)
}

test "a message may end with a zero byte of its own" { expect encode("ok 😀").last() == 0 }
