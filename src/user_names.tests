import tasks
import test_tabs { open_tab }
import server/scenarios { anonymous, checkpoint, wait }
import ./account { ask_for_code, joined_as, mailed_code, post_join, signed_in }
import ./main { play }
import ./people { id_of }

with scenarios

const taken = "That name is taken. Try adding an initial."

fn all_names() -> List<Text> {
  signed_in("admin").send(Server.people.list()).map(it => it.name)
}

test "a visitor is told that a name is taken before any code is mailed, whatever their address" {
  play(() => {
    _ = joined_as("Sam Hill", "sam")
    since = checkpoint()
    for name in [" sam  HILL ", "honest abe", "admin", "Bo's stand-in"] {
      expect post_join(name, "mal").contains(taken)
    }

    (own, other) = (post_join("Sam Hill", "sam"), post_join("Sam Hill", each("mal", "not an")))
    expect own.contains(taken) and (own.status(), own.body) == (other.status(), other.body)
    wait(1m)
    expect since.outgoing_calls("MAIL").is_empty()
    _ = joined_as("Sam Hill B", "mal")
  })
}

// What a visitor is told, with and without a code, and then what staff are.
fn refusals_of(name: Str) -> List<(Int, Text)> {
  inviting = Server.people.invite(name, "mal@example.com", :member)
  [
    post_join(name, "mal"),
    post_join(name, "mal", code: ask_for_code("Somebody", "mal")),
    signed_in("admin").post_call(inviting),
  ].map(reply => (reply.status(), reply.body))
}

test "Turkish capitals, a curly apostrophe or an invisible character don't make a new name" {
  play(() => {
    for number, name in ["Işık", "İpek", "Ann", "O'Neil"] { _ = joined_as(name, "p{number}") }
    name = each("IŞIK", "ipek", "Ann\u{200b}", "O’Neil", "Bo’s stand-in", "Honest Abe\u{200b}")
    expect refusals_of(name).all(((_, body)) => body.contains(taken))
    for number, free in ["Isik", "Anna", "D’Arcy"] { _ = joined_as(free, "q{number}") }
  })
}

test "a name that can't be seen is refused just as an empty one is" {
  play(() => {
    // These two don't fit `UserName`, so they're sent by hand.
    form = `{"name": "NAME", "email": "mal@example.com", "password": "a-password", "code": null}`
    empty = anonymous().post("/_calls/account/join", form.replace("NAME", each("", "\u{3000}")))
    expect empty.contains("Enter a name of up to 100 characters.")
    expect refusals_of(each("\u{3164}", " \u{200b}\u{a0}\u{feff} \u{e0100}"))
      == List.filled(3, (empty.status(), empty.body))
  })
}

test "of two visitors who use their codes for one name at once, one gets it" {
  play(() => {
    simulate(only: [], () => {
      visitors = ["jo", "joanna"]
      codes = visitors.map(who => ask_for_code("Jo", who))
      replies = tasks.map_index(2, i => post_join("Jo", visitors[i], code: codes[i]))
      expect all_names() == ["Admin", "Jo"] and replies.count(it => it.contains(taken)) == 1

      _ = joined_as("Jo K", visitors[if replies[0].contains(taken) { 0 } else { 1 }])
      expect all_names() == ["Admin", "Jo", "Jo K"]
    })
  })
}

test "an invitation holds its name until it's withdrawn, and can be sent again" {
  play(() => {
    (admin, inviting) = (signed_in("admin"), Server.people.invite("Di", "di@example.com", :member))
    var links = List<Text>()
    for _ in 0..2 {
      since = checkpoint()
      admin.send(inviting)
      links.push(mailed_code("di", since))
    }

    expect links[0] != links[1]
    since = checkpoint()
    expect admin.send(Server.people.invite("di", "diana@example.com", :member)) fails e
      and e.message == taken
    expect post_join("Di", "diana").contains(taken)
    wait(1m)
    expect since.outgoing_calls("MAIL").is_empty() and all_names() == ["Admin", "Di"]

    admin.send(Server.people.withdraw(id_of(admin, "di")))
    _ = joined_as("Di", "diana")
  })
}

// A name as somebody might type it. Two are the same just when their `word`s are.
data Typed { word: Word, is_shouted: Bool, is_spaced_out: Bool }

table Word | spelling: Str    | is_the_games: Bool {
  zoe      | "Zoé Hill"       | false
  zoe_b    | "Zoé Hill B"     | false
  joined   | "ZoéHill"        | false
  hand     | "Dusty Rhodes"   | true
  admin    | "Admin"          | true
  stand_in | "Zoé's stand-in" | true
}

fn Typed.text(self) -> Text {
  cased = if @is_shouted { unicode.upper(@word.spelling) } else { Text(@word.spelling) }
  if @is_spaced_out { " {cased.replace(" ", " \u{a0} ")} " } else { cased }
}

type Step = join(Typed) | invite(Typed) | invite_again(u8, Typed) | withdraw(u8) | disable(u8)

test "a name is refused just when it's taken, however people come and go" (steps: [Step; 8]) {
  set_time_limit(2m)
  play(() => {
    admin = signed_in("admin")
    var holders = Map<Text, Word>(), invitees = List<Text>()
    for number, step in steps {
      match step {
        :join(typed) | :invite(typed) | :invite_again(_, typed) => {
          is_again = step is :invite_again(_, _) and not invitees.is_empty()
          who: Text = if is_again and step is :invite_again(pick, _) {
            invitees[pick % invitees.size]
          } else {
            "p{number}"
          }

          is_taken = typed.word.is_the_games
            or holders.any((other, word) => other != who and word == typed.word)
          if step is :join(_) {
            code = ask_for_code("Somebody", who)
            expect post_join(typed.text(), who).contains(taken) == is_taken
            expect post_join(typed.text(), who, code: code).contains(taken) == is_taken
          } else {
            inviting = Server.people.invite(typed.text(), "{who}@example.com", :member)
            expect admin.post_call(inviting).contains(taken) == is_taken
            if not is_taken and not is_again { invitees.push(who) }
          }

          if not is_taken { holders[who] = typed.word }
        }
        :withdraw(pick) => if not invitees.is_empty() {
          who = invitees.remove(pick % invitees.size)
          admin.send(Server.people.withdraw(id_of(admin, who)))
          _ = holders.swap_remove(who)
        }
        :disable(pick) => if not holders.is_empty() {
          who = holders.keys()[pick % holders.size]
          admin.send(Server.people.set_disabled(id_of(admin, who), true))
          invitees.retain(other => other != who)
        }
      }

      expect all_names().size == holders.size + 1
    }
  })
}

// Each row is one letter, in all the ways that it may be typed. No two rows are the same letter.
const letters: List<List<Text>> = [
  ["i", "I", "ı", "İ", "I\u{307}", "i\u{307}"],
  ["í", "Í", "ı\u{301}", "I\u{301}"],
  ["ị", "Ị", "İ\u{323}"],
  ["'", "’", "‘"],
  ["s", "S"],
  ["ş", "Ş", "s\u{327}"],
  ["z", "Z"],
  ["ż", "Ż", "Z\u{307}"],
  ["a", "A"],
  ["а", "А"],  // Cyrillic
]

const unseen: List<Text> = [
  "",
  "\u{200b}",
  "\u{ad}",
  "\u{34f}",
  "\u{202e}",
  "\u{3164}",
  "\u{fe0f}",
  "\u{feff}",
  "\u{e0041}",
]

// Each pick chooses a letter's spelling, and something invisible to follow each of its characters.
fn spelled(rows: [Int], picks: [u8]) -> Text {
  var name = ""
  for i, row in rows {
    for char in letters[row][picks[i] % letters[row].size].chars {
      name.add("{char}{unseen[picks[i] / 8 % unseen.size]}")
    }
  }

  name
}

test "two names are the same just when their letters are, however they're typed" (
  word: [u8; 3],
  one_way: [u8; 3],
  another: [u8; 3],
) {
  rows = word.map(pick => Int(pick) % letters.size)
  for at in 0..rows.size {
    for row in 0..letters.size {
      var other = copy rows
      other[at] = row
      expect (key(spelled(rows, one_way)) == key(spelled(other, another))) == (other == rows)
    }
  }
}

test "every invisible character counts for nothing" {
  ranges = unicode.property_ranges("Default_Ignorable_Code_Point") else panic("Unicode has that")
  for range in ranges.chunks(2) {
    for code in range[0]..=range[1] {
      char = Char.of(code) else panic("it's a character")
      expect key("{char} A{char}nn {char} Lee{char}") == key("Ann Lee")
    }
  }
}

test "a visitor whose name is taken keeps what they typed, with or without a code" with test_tabs {
  play(() => {
    _ = joined_as("Sam", "sam")
    tab = open_tab("/")
    tab.click("Create an account")
    tab.type("Email", "jo@example.com")
    tab.type("Name", "sam")
    tab.type("Password", "a-password")
    tab.click("Join")
    expect tab.is_visible(taken) and not tab.is_visible("We've emailed you a code.")
    expect ["Email", "Name", "Password"].map(field => tab.value(field))
      == ["jo@example.com", "sam", "a-password"]

    since = checkpoint()
    tab.type("Name", "Jo")
    tab.click("Join")
    tab.type("Code", mailed_code("jo", since))
    _ = joined_as("Jo", "joanna")
    tab.click("Join")
    expect tab.is_visible(taken)

    // Their own new account mustn't be what takes the name, when the page tries again.
    tab.type("Name", "Jo K")
    is_lost = each(false, true)
    if is_lost { tab.set_network(:lost_reply(1)) }
    tab.click("Join")
    wait(20s)
    unsure = "Your account may have been created. If you can't sign in, try again."
    expect tab.is_visible(if is_lost { unsure } else { "Your races" }) and not tab.is_visible(taken)
    expect all_names() == ["Admin", "Sam", "Jo", "Jo K"]
  })
}

// Each of these characters is several in a name's key.
test "the longest names are compared too" {
  play(() => {
    name = each("\u{1d160}", "\u{fb2c}", "\u{390}").repeat(100)
    _ = joined_as(name, "ann")
    expect post_join(name, "bo").contains(taken)
  })
}

test "staff are told that a name is taken, and keep what they typed" with test_tabs {
  play(() => {
    tab = signed_in("admin").open_tab("/people")
    tab.type("Their name", "The Deacon")
    tab.type("Their email", "di@example.com")
    tab.click("Invite")
    expect tab.is_visible(taken) and tab.value("Their email") == "di@example.com"
  })
}
