// Which names are taken. In a game about whose word to trust, riders have to know who spoke.
import unicode
import ../share/riders { Hand }

// What the server calls each admin that it adds.
pub const admins_name = "Admin"

// Two names are the same if their keys are. Capitals, invisible characters, an apostrophe's curl
// and spaces at the ends make no difference, and a run of spaces counts as one. A name that can't
// be seen has an empty key.
pub fn key(name: Str) -> Text {
  visible = unicode.split_where(name, unicode.is_default_ignorable).join("")
  var plain = "", is_on_i = false
  for char in unicode.nfd(unicode.name_key(visible)).chars {
    // Turkish pairs i with İ and ı with I, so all four are one letter. By now İ is an i and a dot.
    if char == '\u{307}' and is_on_i { continue }
    if unicode.mark_category(char) is none { is_on_i = char is 'i' | 'ı' }
    plain.push_char(match char {
      'ı' => 'i'
      '’' | '‘' => '\''
      else => char
    })
  }

  unicode.words(plain).join(" ")
}

// The game shows these names itself, so they're taken even though no account may have them.
pub fn is_reserved(name: Str) -> Bool {
  wanted = key(name)
  wanted == key(admins_name)
    or Hand.all.any(hand => wanted == key(hand.title))
    or wanted.ends_with("'s stand-in")
}

expect key("\u{a0}ÉVA \t de  Witt ") == key("e\u{301}va De Witt")
expect key("Sam Hill") != key(each("SamHill", "Sam Hill B", "Sám Hill"))
expect is_reserved(each(" ADMIN", "calamity  kit", "Bo'S  Stand-In "))
expect not is_reserved(each("Admin B", "Abe", "Stand-in", "Bo's stand-in 2"))
