// Nothing that a person types may change the order of the words around it. A scene can't see where
// a letter is drawn, so slow/in_chromium.py measures that.
import test_tabs { BrowserTab, css }
import unicode
import server/scenarios { TestClient, wait }
import ../share/field { Boast }
import ../share/names
import ../share/plan { Plan }
import ../share/riders { Entrant }
import ./account { joined, joined_as, signed_in }
import ./main { play }
import ./race { sample_plan }
import ./rematch
import ./riding
import ./scenes/pages { rows_in }
import ./scenes/races { LiveRace, gather, look }
import ./talk

// In a new staked race, `boaster` leaves their horse with a boast of 10, and `taker` comes to it.
fn at_a_boast(
  boaster: TestClient,
  taker: TestClient,
  words: Str,
  title: Str = "Mail run",
) -> LiveRace {
  plan = Plan { ..sample_plan(), title, boasts: :staked }
  var duel = LiveRace.start([boaster, taker], plan: plan)
  while look(boaster, duel.id).my_seat != 0 { duel = LiveRace.start([boaster, taker], plan: plan) }
  duel.meet_at_the_post()
  _ = duel.leave_horse(Boast { strength: 10, words })
  duel
}

test "a name or a boast doesn't turn the game's words backward" with scenarios, test_tabs {
  set_time_limit(2m)
  (name, words, shown) = each(
    ("Eve\u{202e}", "Fresh!", "Eve"),
    ("Eve\u{2069}\u{202e}", "Fresh!", "Eve"),
    ("Eve", "Fresh!\u{202e}", "Eve"),
    ("דן", "Fresh!", "\u{2068}דן\u{2069}"),
  )

  play(() => {
    duel = at_a_boast(joined_as(name, "eve"), joined("ann"), words)
    (tab, horse) = (duel.tab(duel.second()), names.horse(duel.field().stalls[0].horse))
    expect tab.texts(css(".posts .claim"))[0] == "{shown} says 10, which would be 11 by now"
    expect tab.texts(css(".story p")) is [rode, swapped, ..]
      and rode == "{shown} went on to space 3."
      and swapped.ends_with("{horse} has 10: “Fresh!”")

    tab.click("Take {horse}")
    expect tab.texts(css(".terms")).last() == "If it's a lie: you +4, {shown} −4"
    duel.walk_home()
    expect rows_in(duel.tab(duel.second())) == ["2, {shown}, {horse}, 10, Nobody took it, —, —, —"]
  })
}

fn has_property(char: Char, name: Str) -> Bool {
  ranges = unicode.property_ranges(name) else panic("Unicode has that property")
  ranges.chunks(2).any(range => range[0] <= Int(char) <= range[1])
}

const right_to_left: [unicode.Script] = [:hebrew, :arabic, :thaana, :nko, :phoenician, :adlam]

// By Unicode's rules for direction (UAX 9), the game's words are safe if all that could steer them
// is inside an isolate that they're outside of. A paragraph's end would break an isolate open.
// These tests type no small Latin letter, so any of those is the game's own.
fn is_in_order(shown: Str) -> Bool {
  var is_isolated = false
  for char in shown.chars {
    if char == (if is_isolated { '\u{2069}' } else { '\u{2068}' }) {
      is_isolated = not is_isolated
    } else if has_property(char, "Bidi_Control") {
      return false
    } else if is_isolated {
      if char is 'a'..='z' | '\n' | '\r' | '\u{1c}'..='\u{1e}' | '\u{85}' | '\u{2029}' {
        return false
      }
    } else if right_to_left.has(unicode.script(char)) {
      return false
    }
  }

  not is_isolated
}

const awkward: [Str] = [
  "Q",
  "7",
  " ",
  "(",
  "−",
  "ד",
  "ب",
  "٣",
  "ހ",
  "߁",
  "\u{fb2c}",
  "\u{fefb}",
  "\u{10900}",
  "\u{1e900}",
  "\u{61c}",
  "\u{200e}",
  "\u{200f}",
  "\u{202a}",
  "\u{202b}",
  "\u{202c}",
  "\u{202d}",
  "\u{202e}",
  "\u{2066}",
  "\u{2067}",
  "\u{2068}",
  "\u{2069}",
  "\n",
  "\r",
  "\u{1c}",
  "\u{1d}",
  "\u{1e}",
  "\u{85}",
  "\u{2029}",
  "\u{200d}",
]

fn letters_and_digits(text: Str) -> Text {
  unicode.split_where(text, char => not unicode.is_word_char(char)).join("")
}

test "a rider of any name is named in full, and leaves the words around it in order" (
  picks: List<u8>,
) {
  name = picks.map(pick => awkward[pick % awkward.size]).join("")
  shown = Entrant.stand_in("id", 0).in_saddle(name)
  expect is_in_order(shown)
  expect letters_and_digits(shown) == "{letters_and_digits(name)}sstandin"
}

fn check_screen(tab: BrowserTab) {
  shown = tab.texts(css("h1, h2, h3, p, li, td, button, dialog")) + [tab.title()]
  expect shown.filter(text => not is_in_order(text)) == []
}

test "every screen keeps its words in order, whatever people type" with scenarios, test_tabs {
  set_time_limit(5m)

  // An initial stands alone in its circle, so these begin with a Latin one.
  typed = each("Qדן٣", "Q\u{2069}\u{202e}")
  play(() => {
    (ann, bo) = (joined_as("A{typed}", "ann"), joined_as("B{typed}", "bo"))
    lobby = gather(ann, [bo], plan: Plan { ..sample_plan(), title: typed })
    ann.send(Server.talk.say(lobby, typed))
    (tab, anns) = (bo.open_tab("/races/{lobby}"), ann.open_tab("/join/{look(ann, lobby).code}"))
    check_screen(tab)
    check_screen(anns)

    duel = at_a_boast(ann, bo, typed, title: typed)
    horse = names.horse(duel.field().stalls[0].horse)
    tab.visit("/races/{duel.id}")
    for button in ["Take {horse}", "Call the bluff", "Swap for good", "Cry foul"] {
      tab.click(button)
      check_screen(tab)
    }

    anns.visit("/races/{duel.id}")
    check_screen(anns)

    // Bo's stand-in is waited for, and then one of them wins.
    anns.visit("/")
    check_screen(anns)
    bo.send(Server.riding.hand_over(duel.id))
    wait(1s)
    check_screen(anns)
    ann.send(Server.riding.hand_over(duel.id))
    wait(2m)
    _ = ann.send(Server.rematch.ride_again(duel.id))
    for path in [Text("/"), "/standings", "/races/{duel.id}"] {
      tab.visit(path)
      check_screen(tab)
    }

    expect tab.has_text(css(".result"), "'s rematch") and rows_in(tab).size >= 2
    check_screen(signed_in("admin").open_tab("/people"))
  })
}
