// People tell members apart by their names, and modules and shows too.
//
// These rules aren't part of the names' types, since a name that was saved without them stays. So
// they're applied to a name when it's given or changed.
import calls
import unicode
import server/saved_state { Tx }
import server/store
import ../../share/subject { Module }
import ../lineup { Lineup }
import ./change { Change }

// A form shows the message that follows the `where`.
pub type UserName = Text
  where not it.is_blank() and it.char_count() <= 40, "Enter a name of up to 40 characters."

// Each member's name, by their id.
type Names = store.Table<Text, UserName>

// `before` and `after` are the members' names. The modules' and the shows' are in `change`.
pub fn enforce(change: Change, before: Names, after: Names, edit tx: Tx) {
  sets_only_own = after.all_changes(before, (member_id, _, _) => member_id == change.actor.id)
  kept = tx.keeps_rule(
    "only a coordinator sets someone else's name",
    change.is_by_coordinator or sets_only_own,
  )
  proved require kept

  tx.guard_rule(
    "a sample member sets nobody else's name",
    not change.actor.is_sample or sets_only_own,
  )
  tx.guard_rule("nobody is given another member's name", gives_free_names(before, after))
  tx.guard_rule("a name that's given can be read", gives_readable_names(change, before, after))
}

// A signature is shown under its signer's name, so that has to say who they are.
fn gives_free_names(before: Names, after: Names) -> Bool {
  after.all_changes(before, (member_id, old_name, new_name) => {
    name = new_name else return true
    old_name == name or is_free(after, name, member_id)
  })
}

// Someone who has left keeps their name, since their signatures stand.
fn is_free(names: Names, name: Str, member_id: Str) -> Bool {
  for row in names.all() {
    if row.key() != member_id and read_alike(row.value(), name) { return false }
  }

  true
}

fn gives_readable_names(change: Change, before: Names, after: Names) -> Bool {
  after.all_new_values(before, name => name, name => fault(name) is none)
    and change.after.all_new_values(
      change.before,
      show => show.details.name,
      name => fault(name) is none,
    )
    and change.all_lineups((was, now) => now.modules.all(module => {
      name = module.design.name
      was.module(module.id)?.design.name == name or fault(name) is none
    }))
}

// ## Giving a name
//
// The mutations call these, so that a name that's refused gets a reason.

pub fn choose(edit names: Names, member_id: Str, name: UserName) {
  if names.get(member_id) == name { return }
  check_readable(name)
  if not is_free(names, name, member_id) {
    fail calls.invalid(
      "Another member has that name. Add an initial, or a nickname.",
      field: "name",
    )
  }

  names.put(member_id, name)
}

// For an account that the program names. If the name is taken, a number goes after it.
pub fn assign(edit names: Names, member_id: Str, wanted: Str) {
  var name = Text(wanted), number = 1
  while not is_free(names, name, member_id) {
    number += 1
    name = "{wanted} {number}"
  }

  names.put(member_id, name)
}

// `enforce` doesn't compare modules' names, so only this keeps them apart.
pub fn check_module(lineup: Lineup, module: Module) {
  name = module.design.name
  check_readable(name)
  if lineup.modules.any(it => it.id != module.id and read_alike(it.design.name, name)) {
    fail calls.invalid("Another module in this show has that name.", field: "name")
  }
}

// This is all that's asked of a show's name.
pub fn check_readable(name: Str) {
  if fault(name) is some(reason) { fail calls.invalid(reason, field: "name") }
}

// ## How a name reads

// Whether two names have the same visible letters, accents and digits, apart from case and the form
// of a letter, such as a wide one.
fn read_alike(first: Str, second: Str) -> Bool { as_read(first) == as_read(second) }

// Why nothing may be given this name, or none if it may.
fn fault(name: Str) -> Str? {
  for character in name.chars {
    if unicode.category(character) is :control or sets_direction(character) {
      return "A name can't have a control character, or one that sets the direction of text."
    }
  }

  if as_read(name).is_empty() { "A name needs a letter or a digit that can be seen." } else { none }
}

fn as_read(name: Str) -> Text {
  var visible = "", is_on_letter = false
  for character in unicode.nfkc(name).chars {
    shows = not is_blank(character)
    match unicode.category(character) {
      :nonspacing_mark | :spacing_mark => if shows and is_on_letter { visible.push_char(character) }
      :format => {}  // One of these, such as a joiner, may come between a letter and its accent.
      category => {
        is_on_letter = shows and unicode.is_letter(character)
        is_digit = category is :decimal_number | :letter_number | :other_number
        if is_on_letter or is_digit { visible.push_char(character) }
      }
    }
  }

  unicode.name_key(visible)
}

// Unicode doesn't count two blank hieroglyphs and a Khitan filler as ignorable.
fn is_blank(character: Char) -> Bool {
  unicode.is_default_ignorable(character) or character is '\u{13441}' | '\u{13442}' | '\u{16fe4}'
}

// These have the Unicode property Bidi_Control.
fn sets_direction(character: Char) -> Bool {
  character is '\u{61c}' | '\u{200e}' | '\u{200f}' | '\u{202a}'..='\u{202e}'
    | '\u{2066}'..='\u{2069}'
}

expect read_alike("Renée Roy", each("RENÉE ROY", " Rene\u{301}e\u{a0} Roy", "Re\u{200b}née Ｒoy"))
expect not read_alike("Renée Roy", each("Renee Roy", "Renée Roy 2", "Renée R."))
