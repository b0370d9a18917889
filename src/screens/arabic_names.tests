// These scenes look at how names that are written from right to left are drawn.
import calls { Edit }
import test_tabs { BrowserTab, css }
import unicode
import server/scenarios { becomes_true, TestClient }
import ../../share/minutes { tuesday }
import ../account
import ../fixtures { make_booking, open_shop }
import ../main { play }

with scenarios, test_tabs

fn rename(person: TestClient, name: Str) {
  _ = person.send(Server.account.rename(Edit.of(person.send(Server.account.viewer()).name, name)))
}

// Gives the words that show on a tool's bar, from left to right. None may be cut.
fn drawn_words(tab: BrowserTab, tool: Str) -> List<Text> {
  line = tab.bounding_box(css("[aria-label={tool}] b .whole"))
  words = css("[aria-label={tool}] b .whole > span")
  var shown = List<(Int, Text)>()
  texts = tab.texts(words)
  for i, box in tab.bounding_boxes(words) {
    if box.y + box.height / 2.0 > line.y + line.height { continue }
    expect line.x - 0.5 <= box.x and box.x + box.width <= line.x + line.width + 0.5
    shown.push((box.x.round().to_int() else never, texts[i]))
  }

  shown.sorted().map(((_, word)) => copy word)
}

fn is_arabic(letter: Char) -> Bool { unicode.script(letter) is :arabic }

// A browser draws what follows an Arabic word from right to left too, as far as the next Latin
// letter or the mark that closes an isolate. This says whether that takes in a number or a "·".
fn is_drawn_backwards(text: Str) -> Bool {
  var follows_arabic = false
  for letter in text.chars {
    if follows_arabic and (letter.is_digit() or letter == '·') { return true }
    if unicode.is_letter(letter) or letter == '\u{2069}' { follows_arabic = is_arabic(letter) }
  }

  false
}

test "an Arabic name reads from the right on its bar, and a narrow one keeps its first words" {
  play(() => {
    shop = open_shop()
    rename(shop.amina, "محمد أمين")
    rename(shop.hassan, "عبد الله العلوي")
    make_booking(shop.amina, shop.pen, "09:00", "11:00", tuesday)
    make_booking(shop.hassan, shop.chisel, "09:00", "11:00", tuesday)
    make_booking(shop.hassan, shop.needle, "14:00", "14:40", tuesday)
    tab = shop.owner.open_tab("/?day={tuesday}")
    expect drawn_words(tab, "Pen") == ["أمين", "محمد"]
    expect drawn_words(tab, "Chisel") == ["العلوي", "الله", "عبد"]
    expect drawn_words(tab, "Needle") == ["الله", "عبد"]
    expect tab.texts(css("[aria-label=Pen] .booked small")) == ["09:00–11:00"]
    rename(shop.hassan, "Hassan Alaoui")
    tab.reload()
    expect drawn_words(tab, "Chisel") == ["Hassan", "Alaoui"]
  })
}

test "a bar's details have the times in order beside an Arabic name" {
  play(() => {
    shop = open_shop()
    rename(shop.amina, "محمد أمين")
    make_booking(shop.amina, shop.pen, "09:00", "11:00", tuesday)
    tab = shop.owner.open_tab("/?day={tuesday}")
    tab.hover(css(".booked"))
    expect becomes_true(1s, () => tab.has_text(css("[role=tooltip]"), ", 09:00–11:00"))
    details = tab.texts(css("[role=tooltip]"))[0]
    expect details.contains("محمد أمين") and not is_drawn_backwards(details)
  })
}
