import system { FakeLog, FakeStdout }

test "the demo prints each message with its sizes, and then a refusal" {
  var stdout = FakeStdout.new()
  code = with Console = edit stdout, Log = FakeLog.new() { main() }
  expect code == 0
  expect stdout.out.utf8_lossy().lines() == [
    "UTF-8  coded",
    "   32     31  Uuwi na ako sa Biñan sa Linggo!",
    "   46     28  Мамо, я вже в порту. Цілую!",
    "   72     29  मैं ठीक हूँ, कल फ़ोन करूँगा।",
    "   48     20  สบายดี คิดถึงนะ 😘",
    "   30     21  我很好，下周到上海。",
    "   23     17  잘 지내고 있어요",
    "   69     45  Cabin 4012: привіт, γεια σου, வணக்கம் 🚢",
    "Refused: the text isn't valid UTF-8 at byte 3",
  ]
}
