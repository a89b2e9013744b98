// Things change while a signer has a module's sheet open.
import test_tabs { BrowserTab, css }
import server/scenarios { wait }
import ./boards { shown }
import ./club { Club }
import ./main { play }

with scenarios

fn says_details_changed(tab: BrowserTab) -> Bool {
  tab.has_text(css("body"), "These details have changed since you looked, so nothing was saved.")
}

test "an approval that an edit made possible takes a second press" with test_tabs {
  play(() => {
    club = Club()
    club.change(club.bo, "Birch", it => it.tightest_curve = 600)
    club.tess.send(club.deciding("Birch", :track, :sent_back, "Ease the curve."))
    club.change(club.bo, "Birch", it => it.tightest_curve = 700)
    tab = club.tess.open_tab(club.address("Birch"))
    expect shown(tab, "#step-track button") == ["Send back"]

    club.change(club.bo, "Birch", it => {
      it.tightest_curve = 900
      it.west.tracks = [120, 170]
      it.east.tracks = [120, 170]
    })

    wait(5s)
    before = club.board(club.tess)
    tab.click("Approve track inspection")
    expect club.board(club.tess) == before
    expect says_details_changed(tab)

    tab.click("Approve track inspection")
    expect club.statuses("Birch") == "approved ready held held" and not says_details_changed(tab)
  })
}

test "so does a neighbor's, even if they made the edit themselves on another device"
    with test_tabs {
  play(() => {
    club = Club()
    club.change(club.ann, "Alder", it => it.east.tracks = [100, 153])
    club.inspect("Birch")
    tab = club.ann.open_tab(club.address("Birch"))
    club.change(club.ann, "Alder", it => it.east.tracks = [100, 150])
    wait(5s)
    tab.click("Approve west joint")
    expect club.line("Birch", :west).signature is none
    expect says_details_changed(tab)

    tab.click("Approve west joint")
    expect club.statuses("Birch") == "approved approved approved ready"
  })
}

test "an approval that an earlier one made possible takes one press" with test_tabs {
  play(() => {
    club = Club()
    tab = club.walt.open_tab(club.address("Birch"))
    club.tess.send(club.deciding("Birch", :track))
    wait(5s)
    tab.click("Approve wiring inspection")
    expect club.statuses("Birch") == "approved approved ready ready"
  })
}
