// Follows README.md's example in one tab, with the very words that it quotes.
import test_tabs { BrowserTab, css, open_tab }
import server/scenarios
import ./main { play }
import ./tabs { shown, sign_in_by_form }

fn switch_to(tab: BrowserTab, email: Str, password: Str = "all-aboard-now") {
  tab.click("Your account")
  tab.click("Sign out")
  tab.type("Email", email)
  tab.type("Password", password)
  tab.click("Sign in")
}

test "README.md's example takes a module from submission to Cleared" with scenarios, test_tabs {
  play(() => {
    tab = open_tab("/")
    sign_in_by_form(tab, "admin", "a-password")
    tab.click("Shows")
    tab.type("A password for the sample members", "all-aboard-now")
    tab.click("Load the sample club")
    expect tab.is_visible("Valley Train Show (sample)") and tab.is_visible("5 of 12 cleared")

    switch_to(tab, "hank@sample.example")
    tab.click("Submit a module")
    tab.type("Place in the lineup", "Between Harbor Terminal and Cannery Row: fits")
    tab.type("Name", "Willow Creek")
    expect tab.is_visible("This will cancel 2 approvals")
    tab.click("Submit for sign-off")
    expect shown(tab, "h1 .badge") == ["0 of 4 signed"]
    expect shown(tab, "#step-track .waiting") == ["Waiting on Ivan Petrov or Tess Okafor."]

    for (name, step, badge) in [
      ("tess", "track inspection", "1 of 4 signed"),
      ("walt", "wiring inspection", "2 of 4 signed"),
      ("ruth", "west joint", "3 of 4 signed"),
      ("gus", "east joint", "Cleared"),
    ] {
      switch_to(tab, "{name}@sample.example")
      tab.click(css(".turns a", text: "Willow Creek"))
      expect shown(tab, "#step-west .gap") == ["In line", "In line", "Level"]
      tab.click("Approve {step}")
      expect shown(tab, "h1 .badge") == [badge]
    }

    tab.click("Valley Train Show (sample)")
    expect shown(tab, ".tile.is-approved strong")[0] == "Willow Creek"
    expect shown(tab, ".joint-tag")[..2] == ["Fits Hank Moreau", "Fits Hank Moreau"]

    // Hank is a sample member, so his module doesn't keep the sample from being removed.
    switch_to(tab, "admin@example.com", password: "a-password")
    tab.click("Shows")
    tab.click("Remove the sample club")
    tab.click("Remove it")
    expect tab.is_visible("No show is planned yet.")
  })
}
