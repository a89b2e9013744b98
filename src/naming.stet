// People tell members apart by their names, and modules and shows too.
//
// These rules aren't part of the names' types, since a name that was saved without them stays. So
// they're applied to a name when it's given or changed.
import calls
import unicode

// Whether two names have the same visible letters, accents and digits, apart from case and the form
// of a letter, such as a wide one.
pub fn read_alike(first: Str, second: Str) -> Bool { as_read(first) == as_read(second) }

// Why nothing may be given this name, or none if it may.
pub fn fault(name: Str) -> Str? {
  for character in name.chars {
    if unicode.category(character) is :control or sets_direction(character) {
      return "A name can't have a control character, or one that sets the direction of text."
    }
  }

  if as_read(name).is_empty() { "A name needs a letter or a digit that can be seen." } else { none }
}

pub fn check(name: Str) {
  if fault(name) is some(reason) { fail calls.invalid(reason, field: "name") }
}

fn as_read(name: Str) -> Text {
  var visible = "", is_on_letter = false
  for character in unicode.nfkc(name).chars {
    shows = not is_blank(character)
    match unicode.category(character) {
      :nonspacing_mark | :spacing_mark => if shows and is_on_letter { visible.push_char(character) }
      :format => {}  // One of these, such as a joiner, may come between a letter and its accent.
      category => {
        is_on_letter = shows and unicode.is_letter(character)
        is_digit = category is :decimal_number | :letter_number | :other_number
        if is_on_letter or is_digit { visible.push_char(character) }
      }
    }
  }

  unicode.name_key(visible)
}

// Unicode doesn't count two blank hieroglyphs and a Khitan filler as ignorable.
fn is_blank(character: Char) -> Bool {
  unicode.is_default_ignorable(character) or character is '\u{13441}' | '\u{13442}' | '\u{16fe4}'
}

// These have the Unicode property Bidi_Control.
fn sets_direction(character: Char) -> Bool {
  character is '\u{61c}' | '\u{200e}' | '\u{200f}' | '\u{202a}'..='\u{202e}'
    | '\u{2066}'..='\u{2069}'
}

expect read_alike("Renée Roy", each("RENÉE ROY", " Rene\u{301}e\u{a0} Roy", "Re\u{200b}née Ｒoy"))
expect not read_alike("Renée Roy", each("Renee Roy", "Renée Roy 2", "Renée R."))
