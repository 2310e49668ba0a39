// Sends a few messages home, and shows what each one costs.

import manyscript

const texts: List<Text> = [
  "Uuwi na ako sa Biñan sa Linggo!",
  "Мамо, я вже в порту. Цілую!",
  "मैं ठीक हूँ, कल फ़ोन करूँगा।",
  "สบายดี คิดถึงนะ 😘",
  "我很好，下周到上海。",
  "잘 지내고 있어요",
  "Cabin 4012: привіт, γεια σου, வணக்கம் 🚢",
]

fn main() {
  Console.print("UTF-8  coded")
  for text in texts {
    message = manyscript.encode(text)
    received = manyscript.decode(message)
    Console.print("{column(text.size)}  {column(message.size)}  {received}")
  }

  // Bytes from outside may not be text at all.
  _ = manyscript.encode_utf8(['c', 'a', 'f', 0xE9]) catch e { Console.print("Refused: {e}") }
}

fn column(size: Int) -> Text { "{size}".pad_start(5) }
