import calls { Edit }
import test_tabs
import server/scenarios
import ./account
import ./boards { shown }
import ./club { Club }
import ./main { play }
import ./shows { show_details }

with scenarios

const members_name_taken = "Another member has that name. Add an initial, or a nickname."
const modules_name_taken = "Another module in this show has that name."
const has_no_letter = "A name needs a letter or a digit that can be seen."
const has_control = "A name can't have a control character, or one that sets the direction of text."

test "a member can't take a name that only looks like another's, or like nothing" {
  play(() => {
    cy = Club().cy
    for (name, reason) in [
      ("Tess\u{2800}", members_name_taken),
      ("Te\u{2800}ss", members_name_taken),
      ("Tess.", members_name_taken),
      ("\u{202e}tlaW", has_control),
      ("Cy\u{7}", has_control),
      ("\u{ad}", has_no_letter),
      ("\u{3164}", has_no_letter),
    ] {
      expect cy.send(Server.account.rename(Edit.of("Cy", name))) fails e and e.message == reason
    }

    var saved = "Cy"
    for name in ["Tess B.", "Téss", "O'Brien-Lee", "שרה", "山田 太郎"] {
      saved = cy.send(Server.account.rename(Edit.of(saved, name)))
      expect saved == name
    }
  })
}

test "nor can a module or a show" {
  play(() => {
    club = Club()
    expect club.submit(club.cy, "Birch\u{2800}") fails e and e.message == modules_name_taken
    club.submit(club.cy, "Birch 2")
    expect club.coordinator.send(Server.shows.add(show_details("\u{2800}"))) fails e
      and e.message == has_no_letter
  })
}

test "each form says why a name is refused" with test_tabs {
  play(() => {
    club = Club()
    tab = club.coordinator.open_tab("/account")
    tab.type("Your name", "\u{2800}")
    tab.click("Save name")
    expect shown(tab, ".field-error") == [has_no_letter]

    tab.visit("/shows")
    tab.click("Add a show")
    tab.type("Name", "\u{2800}")
    tab.type("First day", "2027-04-10")
    tab.type("Last day", "2027-04-11")
    tab.click("Save")
    expect shown(tab, ".field-error") == [has_no_letter]

    bo = club.bo.open_tab("{club.address("Birch")}/edit")
    bo.type("Name", "\u{202e}hcriB")
    bo.click("Save changes")
    expect shown(bo, ".field-error") == [has_control]
  })
}
