// Treats each line of standard input as a message, and reports their total size and the time that
// they take to encode and decode.

import io
import manyscript

const rounds = 5

fn best_time<E>(work: fn() fails E) -> Duration fails E {
  var best = 24h
  for _ in 0..rounds {
    start = Clock.monotonic()
    work()
    best = min(best, Clock.monotonic() - start)
  }

  best
}

fn main() -> u8 {
  input = io.read_stdin()
  lines = (input.utf8() else {
    Log.line("the input isn't UTF-8")
    return 1
  }).lines()

  messages = lines.map(line => manyscript.encode(line))
  for i, line in lines {
    if manyscript.decode(messages[i]) != line { panic("line {i + 1} didn't come back") }
  }

  var coded_size = 0, plain_size = 0
  encoding = best_time(() => { coded_size = lines.sum(line => manyscript.encode(line).size) })
  decoding = best_time(() => {
    plain_size = messages.sum(message => manyscript.decode(message).size)
  })

  Console.print("{lines.size} messages, {plain_size} bytes of UTF-8, {coded_size} coded")
  Console.print("encoded in {encoding}, decoded in {decoding}")
  0
}
