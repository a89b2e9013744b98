// These give names as members do. ../state.tests breaks the rules in `enforce`.
import calls { Edit }
import tasks
import test_tabs
import unicode
import server/scenarios
import ../account
import ../clients { invited }
import ../club { Club, show_details }
import ../main { play }
import ../people
import ../shows
import ../tabs { shown }

with scenarios

pub const members_name_taken = "Another member has that name. Add an initial, or a nickname."
const modules_name_taken = "Another module in this show has that name."
const has_no_letter = "A name needs a letter or a digit that can be seen."
const has_control = "A name can't have a control character, or one that sets the direction of text."

test "nobody can sign under another member's name" {
  play(() => {
    club = Club()
    club.clear_all()
    for name in ["Tess", " tess", "Te\u{ad}ss", "Ｔｅｓｓ"] {
      expect club.walt.send(Server.account.rename(Edit.of("Walt", name))) fails e
        and e.message == members_name_taken
    }

    inviting = Server.people.invite("Tess", "another@example.com", :member)
    expect club.coordinator.send(inviting) fails e and e.message == members_name_taken
    expect club.line("Birch", :wiring).signature?.signer == "Walt"
    expect club.walt.send(Server.account.rename(Edit.of("Walt", "WALT"))) == "WALT"
  })
}

test "of two members who ask for one name at once, just one gets it" {
  play(() => {
    members = ["ann", "bo"].map(name => (invited(name).0, Edit<UserName>.of(name, "Sam")))
    simulate(only: [], () => {
      replies = tasks.map_index(2, i => members[i].0.post_call(Server.account.rename(members[i].1)))
      expect replies.count(reply => reply.contains(members_name_taken)) == 1
    })
  })
}

test "a member can't take a name that only looks like another's, or like nothing" {
  play(() => {
    cy = Club().cy
    for (name, reason) in [
      ("Tess\u{2800}", members_name_taken),
      ("Te\u{2800}ss", members_name_taken),
      ("Tess.", members_name_taken),
      ("\u{202e}tlaW", has_control),
      ("Cy\u{7}", has_control),
      ("\u{ad}", has_no_letter),
      ("\u{3164}", has_no_letter),
    ] {
      expect cy.send(Server.account.rename(Edit.of("Cy", name))) fails e and e.message == reason
    }

    var saved = "Cy"
    for name in ["Tess B.", "Téss", "O'Brien-Lee", "שרה", "山田 太郎"] {
      saved = cy.send(Server.account.rename(Edit.of(saved, name)))
      expect saved == name
    }
  })
}

test "nor can a module or a show" {
  play(() => {
    club = Club()
    expect club.submit(club.cy, "Birch\u{2800}") fails e and e.message == modules_name_taken
    club.submit(club.cy, "Birch 2")
    expect club.coordinator.send(Server.shows.add(show_details("\u{2800}"))) fails e
      and e.message == has_no_letter
  })
}

test "two modules can't have names that read the same" {
  play(() => {
    club = Club()
    expect club.cy.send(club.submitting("BIRCH", club.between("Alder", "Birch"))) fails e
      and e.message == modules_name_taken
    expect club.order() == ["Alder", "Birch", "Cedar"]
    club.submit(club.ann, "Dry Gulch")
    expect club.submit(club.bo, "Dry  Gulch") fails e and e.message == modules_name_taken
  })
}

test "spaces and stops don't tell modules apart, but a module may respell its own name" {
  play(() => {
    (club, (di, _)) = (Club(), invited("Di"))
    club.submit(di, "Birch 1.2")
    expect club.submit(each(di, club.cy), "birch 12") fails e and e.message == modules_name_taken
    club.change(di, "Birch 1.2", it => it.name = "birch 12")
    expect club.order() == ["Alder", "Birch", "Cedar", "birch 12"]
  })
}

test "the account screen says when a name is taken" with test_tabs {
  play(() => {
    tab = invited("ann").0.open_tab("/account")
    tab.type("Your name", "Coordinator")
    tab.click("Save name")
    expect tab.is_visible(members_name_taken)
  })
}

test "each form says why a name is refused" with test_tabs {
  play(() => {
    club = Club()
    tab = club.coordinator.open_tab("/account")
    tab.type("Your name", "\u{2800}")
    tab.click("Save name")
    expect shown(tab, ".form-error") == [has_no_letter]

    tab.visit("/shows")
    tab.click("Add a show")
    tab.type("Name", "\u{2800}")
    tab.type("First day", "2027-04-10")
    tab.type("Last day", "2027-04-11")
    tab.click("Save")
    expect shown(tab, ".field-error") == [has_no_letter]

    bo = club.bo.open_tab("{club.address("Birch")}/edit")
    bo.type("Name", "\u{202e}hcriB")
    bo.click("Save changes")
    expect shown(bo, ".field-error") == [has_control]
  })
}

// ## Any character, in any name

// The characters that have this Unicode property, apart from those that are another's form, as ™
// is.
fn characters_with(property: Str) -> List<Text> {
  ranges = unicode.property_ranges(property) else panic("there's no such property")
  var found = List<Text>()
  for range in ranges.chunks(2) {
    for code in range[0]..=range[1] {
      character = "{Char.of(code) else continue}"
      if unicode.nfkc(character) == character { found.push(character) }
    }
  }

  found
}

table Filler | property: Str                  | is_barred: Bool {
  symbol     | "Symbol"                       | false
  stop       | "Punctuation"                  | false
  space      | "Space_Separator"              | false
  format     | "Format"                       | false
  ignorable  | "Default_Ignorable_Code_Point" | false
  control    | "Control"                      | true
  direction  | "Bidi_Control"                 | true
}

test "nothing but a letter, its accent or a digit tells two names apart" {
  for filler in characters_with(each(Filler.all).property) {
    expect read_alike("Tess", "{filler}Te{filler}ss{filler}")
  }

  // Nor does an accent that has no letter, or a letter that's drawn as a blank.
  expect read_alike("Tess", "Tess{each(".", " ", "\u{2800}", "\u{3164}")}\u{301}")
  expect read_alike("Tess", "Tess{each("´", "\u{13441}", "\u{13442}", "\u{16fe4}")}")
}

test "every letter, accent and digit that shows does" {
  unseen = Set.of(
    characters_with("Default_Ignorable_Code_Point") + ["\u{13441}", "\u{13442}", "\u{16fe4}"]
  )
  for character in characters_with(each("Letter", "Nonspacing_Mark", "Spacing_Mark", "Number")) {
    expect read_alike("Bo", "Bo{character}") == unseen.has(character)
  }
}

type Naming = rename | invite | submit | edit_module | add_show | edit_show

fn is_accepted(club: Club, naming: Naming, name: Str) -> Bool {
  {
    match naming {
      :rename => _ = club.cy.send(Server.account.rename(Edit.of("Cy", name)))
      :invite => club.coordinator.send(Server.people.invite(name, "di@example.com", :member))
      :submit => club.submit(club.cy, name)
      :edit_module => club.change(club.cy, "Cedar", it => it.name = name)
      :add_show => _ = club.coordinator.send(Server.shows.add(show_details(name)))
      :edit_show => _ = club.coordinator.send(club.editing_show(it => it.name = name))
    }
  } catch e {
    expect e.kind is :invalid and e.field == "name"
    return false
  }

  true
}

test "wherever a name is given, it has to show, differ from the others and hold no control" (
  naming: Naming,
  kind: Filler,
  pick: u16,
) {
  fillers = characters_with(kind.property)
  filler = fillers[pick % fillers.size]
  is_barred = Filler.all.any(it => it.is_barred and characters_with(it.property).has(filler))
  play(() => {
    club = Club()
    if not filler.is_blank() { expect not is_accepted(club, naming, filler) }
    if naming is :rename | :invite { expect not is_accepted(club, naming, "Te{filler}ss") }
    if naming is :submit | :edit_module { expect not is_accepted(club, naming, "Birch{filler}") }
    expect is_accepted(club, naming, "Di{filler}ll") != is_barred
  })
}
