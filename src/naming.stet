// People tell members apart by their names, and modules too.
import unicode

// Whether two names differ only in case, in spacing, in characters that don't show, or in the form
// of a letter, such as a wide one.
pub fn read_alike(first: Str, second: Str) -> Bool { as_read(first) == as_read(second) }

fn as_read(name: Str) -> Text {
  var visible = ""
  for character in unicode.nfkc(name).chars {
    if not unicode.is_default_ignorable(character) { visible.push_char(character) }
  }

  unicode.name_key(unicode.words(visible).join(" "))
}

expect read_alike("Renée Roy", each("RENÉE ROY", " Rene\u{301}e\u{a0} Roy", "Re\u{200b}née Ｒoy"))
expect not read_alike("Renée Roy", each("Renee Roy", "Renée Roy 2", "Renée R."))
