import manyscript { decode, encode }
import random
import ./helpers { checked_size }
import ./plain_format { Model }

fn is_shortest(text: Str) -> Bool {
  not Model().can_fit(text.char_list(), checked_size(text) - 1)
}

test "the planner shifts for one character, and switches for several" {
  expect encode("éдé") == [0xC9, 0x01, 0x34, 0xC9]
  expect encode("да") == [0x01, 0xB4, 0xB0]
}

test "the planner moves a window to where the later characters will fit too" {
  expect checked_size("ααααΆ") == 7
  expect checked_size("ααααД") == 7
}

test "the planner goes wide for a large script, where ASCII still takes one byte" {
  expect checked_size("我很好, 想你") == 1 + 5 * 2 + 2
  expect checked_size("잘 지내고 있어요") == 1 + 7 * 2 + 2
  expect checked_size("\u{E000}\u{F900}\u{FB50}\u{FFFD}") == 1 + 4 * 2
}

test "the planner moves a window for a run of emoji, but not for one" {
  expect checked_size("ok 😂") == 3 + 2
  expect checked_size("ok 😂😂😂😭😂") == 3 + 4 + 4
}

test "an alphabet takes a byte for each character, and at most two more" {
  text = each(
    "Kumusta na kayo? Uuwi ako sa Biñan.",
    "Mañana llegamos a Cádiz, ¿y tú?",
    "Çok özledim, yarın görüşürüz",
    "Мамо, я вже в порту. Цілую!",
    "Είμαι καλά, τα λέμε αύριο",
    "Ես լավ եմ, կարոտել եմ",
    "კარგად ვარ, მენატრებით",
    "אני בסדר, מתגעגע",
    "أنا بخير، اشتقت لكم",
    "मैं ठीक हूँ, कल फ़ोन करूँगा।",
    "நான் நலமாக இருக்கிறேன்",
    "എനിക്ക് സുഖമാണ്",
    "สบายดี คิดถึงนะ",
    "နေကောင်းပါတယ်",
    "げんきです またね",
  )

  expect checked_size(text) <= text.char_count() + 2
}

test "a large script between two runs of letters doesn't raise their price" {
  (cyrillic, greek) = ("Я❤\u{FE0F}", "Ω❤\u{FE0F}")
  expect checked_size(cyrillic.repeat(10) + "你好" + cyrillic.repeat(10)) == 107
  expect checked_size("你好" + cyrillic.repeat(20) + "你好" + greek.repeat(20)) == 213
}

test "sample messages in mixed scripts get the shortest coding" {
  expect is_shortest(
    each(
      "Привіт — ok 👍 Ґанок",
      "Con nhớ mẹ",
      "Tęsknię, całuję",
      "আমি ভালো আছি।",
      "ሰላም ነው",
      "明日はホテルです",
      "사랑해 ㅋㅋㅋㅋ",
      "да ναι हाँ да",
      "𞤀𞤣𞤤𞤢𞤥 é",
    )
  )
}

test "texts that fill the beam with paths that all matter get the shortest coding" {
  expect is_shortest(each("ሰላም ደህና", "ናችሁ ደህና", "はい ናችሁ はい", "はい 明日は Biñan ホテル"))
}

test "no coding is shorter for any four characters from a mixed set" {
  chars = "éşдαकの你한😂".char_list()
  for n in 0..chars.size.pow(4) {
    text = Text.from_chars(List.filled_by(4, i => chars[n / chars.size.pow(i) % chars.size]))
    expect is_shortest(text)
  }
}

// Runs of nearby characters, as in real text. Uniform ones would seldom share a window.
fn runs_of_neighbors(seed: u32, runs: Int) -> Text {
  starts = [
    0, 0x60, 0xC0, 0x380, 0x400, 0x900, 0x1EA0, 0x2BC0, 0x3040, 0x3FC0, 0x4E00, 0xABC0, 0xD780,
    0xFFC0, 0x1F600, 0x10FF80,
  ]
  var rng = random.new(seed), text = ""
  for _ in 0..runs {
    start = starts[rng.below(starts.size)]
    spread = [4, 100, 200, 5000][rng.below(4)]
    for _ in 0..=rng.below(8) {
      if Char.of(u32(start + rng.below(spread))) is some(char) { text.push_char(char) }
    }
  }

  text
}

test "any mixture of scripts comes back" (seed: u32, runs: u8) {
  _ = checked_size(runs_of_neighbors(seed, runs))
}

test "a text that fills the search's trail many times comes back, and stays compact" {
  _ = checked_size(runs_of_neighbors(1, 5000))

  // The best coding has one switch for each word. Committing to a path early can cost a byte.
  best = 5000 * (14 + 2)
  expect best <= checked_size("привет नमस्ते ".repeat(5000)) <= best + best / 1000
}

test "a message doesn't depend on those before it" (before: Text) {
  _ = decode(encode(before))
  expect encode("да") == [0x01, 0xB4, 0xB0] and decode([0xC9]) == "é"
}

// This has the planner try to place a window on every character, for the plain decoder to read.
test "every character comes back, among its neighbors" {
  set_time_limit(120s)
  for start in 0..0x110000 by 0x100 {
    text = Text.from_chars(List.filled_by(0x100, i => start + i).filter_map(n => Char.of(u32(n))))
    _ = checked_size(text)
  }
}
