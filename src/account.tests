import test_tabs { open_tab }
import server/scenarios
import ./clients { invited, signed_in }
import ./main { play }
import ./people
import ./tabs { sign_in_by_form }

test "signing in takes the right password, which its owner can change" with scenarios, test_tabs {
  play(() => {
    (_, tab) = (invited("ann"), open_tab("/"))
    sign_in_by_form(tab, "ann", "a-wrong-one")
    expect tab.is_visible("Those details don't match an account.")
    sign_in_by_form(tab, "ann", "a-password")
    tab.visit("/account")
    tab.type("Current password", "a-password")
    tab.type("New password", "another-password")
    tab.click("Change password")
    expect tab.is_visible("Your password has been changed.")
  })
}

test "a member changes the name that others see" with scenarios, test_tabs {
  play(() => {
    tab = invited("ann").0.open_tab("/account")
    tab.type("Your name", "Ann Archer")
    tab.click("Save name")
    expect signed_in("admin").send(Server.people.list()).any(it => it.name == "Ann Archer")
  })
}
