// These scenes look at how names that are written from right to left are drawn.
import calls { Edit }
import random
import test_tabs { BrowserTab, css }
import unicode
import server/scenarios { becomes_true, TestClient, wait }
import ../../share/job { Sitting }
import ../../share/minutes { monday, tuesday }
import ../account
import ../fixtures { add_tool, make_booking, open_shop, usual_choices }
import ../jobs
import ../main { play }
import ../tools

with scenarios, test_tabs

fn rename(person: TestClient, name: Str) {
  _ = person.send(Server.account.rename(Edit.of(person.send(Server.account.viewer()).name, name)))
}

// Gives the words that show on a tool's bar, from left to right. None may be cut.
fn drawn_words(tab: BrowserTab, tool: Str) -> List<Text> {
  line = tab.bounding_box(css("[aria-label={tool}] b .whole"))
  words = css("[aria-label={tool}] b .whole > span")
  var shown = List<(Int, Text)>()
  texts = tab.texts(words)
  for i, box in tab.bounding_boxes(words) {
    if box.y + box.height / 2.0 > line.y + line.height { continue }
    expect line.x - 0.5 <= box.x and box.x + box.width <= line.x + line.width + 0.5
    shown.push((box.x.round().to_int() else never, texts[i]))
  }

  shown.sorted().map(((_, word)) => copy word)
}

fn is_arabic(letter: Char) -> Bool { unicode.script(letter) is :arabic }

// A browser draws what follows an Arabic word from right to left too, as far as the next Latin
// letter or the mark that closes an isolate. This says whether that takes in a number or a "·".
fn is_drawn_backwards(text: Str) -> Bool {
  var follows_arabic = false
  for letter in text.chars {
    if follows_arabic and (letter.is_digit() or letter == '·') { return true }
    if unicode.is_letter(letter) or letter == '\u{2069}' { follows_arabic = is_arabic(letter) }
  }

  false
}

test "an Arabic name reads from the right on its bar, and a narrow one keeps its first words" {
  play(() => {
    shop = open_shop()
    rename(shop.amina, "محمد أمين")
    rename(shop.hassan, "عبد الله العلوي")
    make_booking(shop.amina, shop.pen, "09:00", "11:00", tuesday)
    make_booking(shop.hassan, shop.chisel, "09:00", "11:00", tuesday)
    make_booking(shop.hassan, shop.needle, "14:00", "14:40", tuesday)
    tab = shop.owner.open_tab("/?day={tuesday}")
    expect drawn_words(tab, "Pen") == ["أمين", "محمد"]
    expect drawn_words(tab, "Chisel") == ["العلوي", "الله", "عبد"]
    expect drawn_words(tab, "Needle") == ["الله", "عبد"]
    expect tab.texts(css("[aria-label=Pen] .booked small")) == ["09:00–11:00"]
    rename(shop.hassan, "Hassan Alaoui")
    tab.reload()
    expect drawn_words(tab, "Chisel") == ["Hassan", "Alaoui"]
  })
}

test "a bar's details have the times in order beside an Arabic name" {
  play(() => {
    shop = open_shop()
    rename(shop.amina, "محمد أمين")
    make_booking(shop.amina, shop.pen, "09:00", "11:00", tuesday)
    tab = shop.owner.open_tab("/?day={tuesday}")
    tab.hover(css(".booked"))
    expect becomes_true(1s, () => tab.has_text(css("[role=tooltip]"), ", 09:00–11:00"))
    details = tab.texts(css("[role=tooltip]"))[0]
    expect details.contains("محمد أمين") and not is_drawn_backwards(details)
  })
}

// Gives the order from left to right that words have in a line of English, such as the one in "Runs
// and bookings". Each run of Arabic words is turned round.
fn as_in_a_line(words: [Text]) -> List<Text> {
  var line = List<Text>(), run_start = 0
  for word in words {
    is_turned = word.chars.any(is_arabic)
    line.insert(if is_turned { run_start } else { line.size }, word)
    if not is_turned { run_start = line.size }
  }

  line
}

test "a bar of any width has a name's first words, whole and in the order of a line of text" {
  set_time_limit(2m)
  play(() => {
    shop = open_shop()
    bars = [
      ("Needle", shop.needle, "08:00", "08:15"),
      ("Pen", shop.pen, "09:00", "09:35"),
      ("Chisel", shop.chisel, "11:00", "11:55"),
      ("Blaster", shop.blaster, "14:00", "16:00"),
    ]
    for (_, id, from, until) in bars { make_booking(shop.amina, id, from, until, tuesday) }
    tab = shop.owner.open_tab("/?day={tuesday}")
    pool: List<Text> = ["محمد", "بن", "العلوي", "عبدالرحمن", "Ali", "Aït-Ben"]
    var dice = random.new(1), counts_shown = Set<Int>()
    for _ in 0..16 {
      words = List.filled_by(1 + dice.below(3), _ => copy pool[dice.below(pool.size)])
      name = words.join(" ")
      rename(shop.amina, name)
      expect becomes_true(3s, () => tab.texts(css(".entry strong")).all(it => it.contains(name)))
      for (tool, _, _, _) in bars {
        drawn = drawn_words(tab, tool)
        expect drawn == as_in_a_line(words[..drawn.size])
        expect tool != "Blaster" or drawn.size == words.size
        if words.size == 3 { counts_shown.add(drawn.size) }
      }
    }

    expect counts_shown.size == 4  // So that a change to the dice can't leave out a narrow bar.
  })
}

fn check_texts(tab: BrowserTab) {
  for text in tab.texts(css("h1, h2, h3, p, small, td, button, option")) {
    expect (text, is_drawn_backwards(text)) == (text, false)
  }
}

test "no screen or question lets an Arabic name turn round the times or amounts beside it" {
  set_time_limit(2m)
  play(() => {
    shop = open_shop()
    rename(shop.owner, "عبد الله")
    rename(shop.amina, "محمد أمين")
    (scribe, hammer) = (add_tool(shop.owner, "قلم هوائي", 10), add_tool(shop.owner, "مطرقة", 10))
    make_booking(shop.amina, scribe, "09:00", "10:00")
    make_booking(shop.amina, hammer, "16:00", "17:00")
    sittings = [Sitting { day: monday, from: 13 * 60, until: 14 * 60 }]
    _ = shop.amina.send(Server.jobs.book_new("فاكوبس", 120, usual_choices(scribe), sittings))
    shop.owner.send(Server.tools.set_in_service(hammer, false))
    tab = shop.amina.open_tab("/")
    for address in ["/", "/mine"] {
      tab.visit(address)
      check_texts(tab)
      for button in ["Change", "Switch tool", "Finish early", "Cancel", "End the job"] {
        row = if button is "Cancel" | "End the job" { "" } else { ".entry:has(.primary) " }
        tab.click(css("{row}button", text: button))
        check_texts(tab)
        tab.press("escape")
      }
    }

    tab.click(css("button", text: "Book the rest"))
    check_texts(tab)
    tab.close()
    wait(6h)
    for address in ["/", "/mine", "/workshop", "/people"] {
      check_texts(shop.owner.open_tab(address))
      check_texts(shop.amina.open_tab(address))
    }
  })
}
