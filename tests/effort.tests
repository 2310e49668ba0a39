// test/effort.py has exact limits on each character's effort, and this lets a plain `stet test`
// notice a large slip too. It sets no time limit, so it has the fixed limit on a test's steps,
// and work that grew with the square of the text would exceed it.

import manyscript { decode, encode }

test "a long text doesn't take more effort for each character" {
  text = each(
    "привет नमस्ते ",      // A search at each word
    "明日はホテルです",  // A search at each character
    "我很好",            // One wide run
    "привет",            // One narrow run
  ).repeat(20_000)

  expect decode(encode(text)) == text
}
