import tasks
import test_tabs { open_tab }
import server/scenarios
import ./clients { invited, signed_in }
import ./club { Club }
import ./main { play }
import ./people
import ./tabs { sign_in_by_form }

test "signing in takes the right password, which its owner can change" with scenarios, test_tabs {
  play(() => {
    (_, tab) = (invited("ann"), open_tab("/"))
    sign_in_by_form(tab, "ann", "a-wrong-one")
    expect tab.is_visible("Those details don't match an account.")
    sign_in_by_form(tab, "ann", "a-password")
    tab.visit("/account")
    tab.type("Current password", "a-password")
    tab.type("New password", "another-password")
    tab.click("Change password")
    expect tab.is_visible("Your password has been changed.")
  })
}

test "a member changes the name that others see" with scenarios, test_tabs {
  play(() => {
    tab = invited("ann").0.open_tab("/account")
    tab.type("Your name", "Ann Archer")
    tab.click("Save name")
    expect signed_in("admin").send(Server.people.list()).any(it => it.name == "Ann Archer")
  })
}

test "nobody can sign under another member's name" with scenarios {
  play(() => {
    club = Club()
    club.clear_all()
    for name in ["Tess", " tess", "Te\u{ad}ss", "Ｔｅｓｓ"] {
      expect club.walt.send(Server.account.rename(Edit.of("Walt", name))) fails e
        and e.message == taken_message
    }

    inviting = Server.people.invite("Tess", "another@example.com", :member)
    expect club.coordinator.send(inviting) fails e and e.message == taken_message
    expect club.line("Birch", :wiring).signature?.signer == "Walt"
    expect club.walt.send(Server.account.rename(Edit.of("Walt", "WALT"))) == "WALT"
  })
}

test "of two members who ask for one name at once, just one gets it" with scenarios {
  play(() => {
    members = ["ann", "bo"].map(name => (invited(name).0, Edit<UserName>.of(name, "Sam")))
    simulate(only: [], () => {
      replies = tasks.map_index(2, i => members[i].0.post_call(Server.account.rename(members[i].1)))
      expect replies.count(reply => reply.contains(taken_message)) == 1
    })
  })
}

test "the account screen says when a name is taken" with scenarios, test_tabs {
  play(() => {
    tab = invited("ann").0.open_tab("/account")
    tab.type("Your name", "Coordinator")
    tab.click("Save name")
    expect tab.is_visible(taken_message)
  })
}

const taken_message = "Another member has that name. Add an initial, or a nickname."
