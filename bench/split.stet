// Splits all of standard input for the packet size that's its argument, checks the parts, and
// reports how many there are and the time that splitting took.

import io
import manyscript { Cutting }

fn main() -> u8 {
  [argument] = Env.args() else return usage()
  packet_size = argument.to_int() else return usage()
  input = io.read_stdin()
  for cutting in Cutting.all {
    start = Clock.monotonic()
    parts = manyscript.split_utf8(input, packet_size, cutting)
    time = Clock.monotonic() - start

    var received = ""
    for part in parts {
      if part.message.size > packet_size { panic("the part at {part.start} doesn't fit") }
      received += manyscript.decode(part.message)
    }

    if received.bytes != input { panic("the text didn't come back") }
    Console.print("{cutting.name}: {parts.size} parts in {time}")
  }

  0
}

fn usage() -> u8 {
  Log.line("usage: split PACKET_SIZE < TEXT")
  2
}
