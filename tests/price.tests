// What a sender pays in any mixture of writing systems. The prices come from rule 6 in NOTES.md,
// and not from the search.

import manyscript { encode }
import random
import unicode
import ./plain_format

// `price` is the number of bytes for each character.
table Script | first: Int | last: Int | price: Int {
  latin      | 0x00C0     | 0x00FF    | 1
  greek      | 0x0386     | 0x03CE    | 1
  cyrillic   | 0x0400     | 0x045F    | 1
  armenian   | 0x0531     | 0x0587    | 1
  hebrew     | 0x05D0     | 0x05EA    | 1
  arabic     | 0x0621     | 0x0652    | 1
  devanagari | 0x0901     | 0x097F    | 1
  bengali    | 0x0981     | 0x09FA    | 1
  tamil      | 0x0B82     | 0x0BFA    | 1
  sinhala    | 0x0D82     | 0x0DF4    | 1
  thai       | 0x0E01     | 0x0E5B    | 1
  myanmar    | 0x1000     | 0x104F    | 1
  georgian   | 0x10D0     | 0x10FF    | 1
  khmer      | 0x1780     | 0x17E9    | 1
  hiragana   | 0x3041     | 0x3096    | 1
  katakana   | 0x30A1     | 0x30FC    | 1
  javanese   | 0xA980     | 0xA9DF    | 1
  adlam      | 0x1E900    | 0x1E94B   | 1
  ethiopic   | 0x1200     | 0x137C    | 2
  han        | 0x4E00     | 0x9FFF    | 2
  yi         | 0xA000     | 0xA48C    | 2
  hangul     | 0xAC00     | 0xD7A3    | 2
}

// What a run may add on top of its characters, however long it is. It's usually one move, but the
// search is bounded, and the most that six million mixtures needed was 7.
const entry_fee = 8

fn Script.draw(self, edit rng: random.Rng, count: Int) -> Text {
  Text.from_chars(List.filled_by(count, _ => {
    Char.of(u32(@first + rng.below(@last - @first + 1))) else panic("no script has a surrogate")
  }))
}

// A run of text, what comes before it, and the most bytes that the run may add to the message.
data Sample { before: Text = "", run: Text, limit: Int }

fn check_price(sample: Sample) {
  expect encode(sample.before + sample.run).size - encode(sample.before).size <= sample.limit
}

// `price` is for each character of the run.
fn one_script(before: Str, run: Str, price: Int) -> Sample {
  Sample { before, run, limit: run.char_count() * price + entry_fee }
}

fn any_script(edit rng: random.Rng) -> Script { Script.all[rng.below(Script.all.size)] }

// Ethiopic is drawn most, since it spans several windows and leaves the search with many ties.
fn any_mixture(edit rng: random.Rng) -> Text {
  var mixture = ""
  longest = [3, 10, 60][rng.below(3)]
  for _ in 0..rng.below(7) {
    script = if rng.below(3) == 0 { Script.ethiopic } else { any_script(edit rng) }
    mixture += script.draw(edit rng, 1 + rng.below(longest))
  }

  mixture
}

fn run_after_mixture(seed: Int) -> Sample {
  var rng = random.new(seed)
  before = any_mixture(edit rng)
  script = any_script(edit rng)
  letters = script.draw(edit rng, [1, 2, 3, 60][rng.below(4)])
  one_script(before, letters.repeat(60 / letters.char_count()), script.price)
}

// What may follow a word, and its price.
const gaps: List<(Text, Int)> = [("", 0), (" ", 1), ("\u{200C}", 2), ("、", 2), ("😂", 2)]

// The words are in one script, or in two by turns, and then each change of script may take a byte.
fn words_after_mixture(seed: Int) -> Sample {
  var rng = random.new(seed)
  before = any_mixture(edit rng)
  scripts = List.filled_by(1 + rng.below(2), _ => any_script(edit rng))
  (shortest, longest) = [(1, 1), (2, 2), (1, 2), (1, 8)][rng.below(4)]
  (gap, gap_price) = gaps[rng.below(gaps.size)]

  var words = "", price = entry_fee * scripts.size
  for i in 0..60 {
    script = scripts[i % scripts.size]
    length = shortest + rng.below(longest - shortest + 1)
    words += script.draw(edit rng, length) + gap
    price += length * script.price + gap_price + Int(scripts.size > 1)
  }

  Sample { before, run: words, limit: price }
}

// Emoji as phones type them, and other common signs. Some have a fixed window and some don't.
const common_symbols: List<Text> = """
  ❤\u{FE0F} ☺\u{FE0F} ‼\u{FE0F} ✌\u{FE0F} ☀\u{FE0F} ™\u{FE0F} ▶\u{FE0F} ℹ\u{FE0F} ㊗\u{FE0F} 🅰\u{FE0F}
  ❤\u{FE0F}\u{200D}🔥 👨\u{200D}👩\u{200D}👧 1\u{FE0F}\u{20E3} 👍🏽 🇵🇭 😂 😍 🎂 🥰 🆗 ⏰ ⌛ ⭐ ✨
  ° • · « … — € № ★ ♪ → ∞ ● ① 、 。 〜 ！ ･ﾟ ꒰ ฿ - \u{200C}
  """.words()
  .map(word => "{word}")

// The first and last code point of each range of Unicode's symbols and punctuation.
const symbol_ranges: List<Int> = ["S", "P"].flat_map(name => {
  unicode.category_ranges(name) else panic("those are categories")
})

fn any_symbol(edit rng: random.Rng) -> Text {
  if rng.below(4) > 0 { return common_symbols[rng.below(common_symbols.size)] }
  at = 2 * rng.below(symbol_ranges.size / 2)
  point = symbol_ranges[at] + rng.below(symbol_ranges[at + 1] - symbol_ranges[at] + 1)
  Text.from_chars([Char.of(u32(point)) else panic("no symbol is a surrogate")])
}

fn any_symbols(edit rng: random.Rng, count: Int) -> Text {
  List.filled_by(count, _ => any_symbol(edit rng)).join("")
}

// The size of the code in FORMAT.md that gives a symbol in any state, and leaves that state alone.
fn symbol_price(symbol: Char) -> Int {
  point = Int(symbol)
  if plain_format.is_direct(point) { return 1 }
  if plain_format.fixed_windows.any(start => start <= point < start + 128) { return 2 }
  if point <= 0xFFFF { 3 } else { 4 }
}

// A script's range also has marks, signs and gaps.
fn Script.draw_letter(self, edit rng: random.Rng) -> Text {
  loop {
    drawn = @draw(edit rng, 1)
    if drawn.chars.all(unicode.is_letter) { return drawn }
  }
}

// The same symbols follow each word, since a search is likeliest to stay wrong where a text
// repeats. There may be more of them than it looks ahead.
fn letters_between_symbols(seed: Int) -> Sample {
  var rng = random.new(seed)
  before = any_mixture(edit rng) + any_symbols(edit rng, rng.below(4))
  alphabets = Script.all.filter(script => script.price == 1)
  script = alphabets[rng.below(alphabets.size)]
  letters = List.filled_by([1, 60][rng.below(2)], _ => script.draw_letter(edit rng))
  longest = [1, 1, 3][rng.below(3)]
  gap = any_symbols(edit rng, 1 + rng.below([2, 3, 8, 40][rng.below(4)]))
  gap_price = gap.char_list().sum(symbol_price)

  var words = "", price = entry_fee
  for _ in 0..30 {
    length = 1 + rng.below(longest)
    for _ in 0..length { words += letters[rng.below(letters.size)] }
    words += gap
    price += length + gap_price
  }

  Sample { before, run: words, limit: price }
}

test "a run of one script has its price, whatever came before it" (seed: u32) {
  check_price(run_after_mixture(seed))
}

test "words in one or two scripts have their price, whatever came before them" (seed: u32) {
  check_price(words_after_mixture(seed))
}

test "a letter takes a byte, whatever symbols are around it and whatever came before" (seed: u32) {
  check_price(letters_between_symbols(seed))
}

// A crowded beam is too rare for the generated seeds to be sure of meeting one.
const fixed_seeds = 5000

test "a run of one script has its price, after each of 5,000 mixtures" {
  for seed in 0..fixed_seeds { check_price(run_after_mixture(seed)) }
}

test "words in one or two scripts have their price, after each of 5,000 mixtures" {
  for seed in 0..fixed_seeds { check_price(words_after_mixture(seed)) }
}

test "letters between symbols take a byte each, after each of 5,000 mixtures" {
  for seed in 0..fixed_seeds { check_price(letters_between_symbols(seed)) }
}

test "a run of one alphabet takes a byte a letter, after text that fills the beam with ties" {
  (before, run) = each(
    ("ফ४अניתব৲픪긙", "մւ".repeat(60)),
    ("቗ኧጀሸይ𞤚𞤮𞤽𞤡ዒጄቐፗ፼ቍቾዟኳዾሻጒዂጏጿጴዞዖኌ", "ÈÿÀ".repeat(40)),
    ("ጷዬዴ጖ዔቪሺፕህጲጆየስዋኋኖዖነስየቪቂ፴ጃጅጾጓሦጝሤሁኜዅፔኝሔፁ኶ቀቪጃፀሿጬሔፉሕቘይጳኰቅ", "セィャドキ・デヸナフサオ".repeat(10)),
    // A window that's only needed much later mustn't keep paths tied.
    (
      "ろそゑはぁづしくどゆゖぞゃぴづょぇでゕぷらをぃょぅおおፔዴኬሱኹዮልፒሼዖሖከዖቁሺዙገኑቚኬዦመኡዮዽዩ቎ልፈቡኁጇ",
      "ئؽضغغئرـحضضئيضسؤفْشءجِغٌٌتؼعِضَْآًٌْالحكضصأئلهغنتضيًفةذؿمضرٍ",
    ),
  )

  check_price(one_script(before, run, 1))
}

test "a repeated phrase has its price, whatever symbols it has and whatever came before" {
  (before, phrase, price) = each(
    ("ናችሁ Biñan ", "はは😂", 4),
    ("ናችሁ ሰላም እንዴት ", "हा😂", 4),
    ("አመሰግናለሁ 안녕 ", "ฮา হা ", 8),
    // Moves for these symbols could crowd out the one for the letter.
    ("", "𞤕─🅰\u{FE0F}㊗", 13),
    // Unicode counts some of these symbols as letters.
    ("안녕 ", "𞤕→㊗º", 9),
    ("안녕 ", "ꧏﾟℹ\u{FE0F}º", 10),
  )

  check_price(Sample { before, run: phrase.repeat(40), limit: 40 * price + entry_fee })
}

// These limits are for the whole message, and are tighter than the entry fee would make them.
test "letters between symbols take a byte each, after text that's cheapest in wide codes" {
  (opening, phrase, count, limit) = each(
    ("안녕 ", "Я❤\u{FE0F}", 20, 110),
    ("⏰⌛ ", "Я❤\u{FE0F}", 20, 110),
    ("ጤና ", "Я❤\u{FE0F}", 20, 110),
    ("안녕 ", "Я❤\u{FE0F}", 1000, 5010),
    ("⏰⌛ ", "Я❤\u{FE0F}", 1000, 5010),
    ("ጤና ", "Я❤\u{FE0F}", 1000, 5010),
    ("Я⌛⏰", "Я❤\u{FE0F}", 20, 111),
    ("⌛→ ", "Ω‼\u{FE0F}", 20, 111),
    ("⏰▶\u{FE0F} ", "ก☺\u{FE0F}", 20, 113),
    ("안녕 ", "Я°•", 20, 110),
  )

  check_price(Sample { run: opening + phrase.repeat(count), limit })
}
