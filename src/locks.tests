import tasks
import test_tabs { css }
import server/scenarios { becomes_true, kill, start, wait }
import ./club { Club, until_show_is_over }
import ./main { play }
import ./tabs { drag_east, reorder_dialog, shown }

with scenarios

test "a coordinator locks any joint, and a member just one between two of their own" {
  play(() => {
    club = Club.with_misfits()
    club.ann.send(club.locking("Alder", "Birch"))
    for (member, call) in [
      (club.ann, club.locking("Birch", "Cedar")),
      (club.cy, club.locking("Birch", "Cedar")),
      (club.tess, club.locking("Birch", "Cedar")),
      (club.bo, club.locking("Alder", "Birch", is_locked: false)),
    ] {
      expect member.send(call) fails e and e.kind is :forbidden
    }

    club.coordinator.send(club.locking("Cedar", "Dogwood"))
    expect club.locked() == ["Alder-Birch", "Cedar-Dogwood"]

    // It doesn't matter who locked it, or that it was locked already.
    club.coordinator.send(club.locking("Alder", "Birch"))
    club.ann.send(club.locking("Alder", "Birch", is_locked: false))
    expect club.locked() == ["Cedar-Dogwood"]
  })
}

test "nobody parts a locked joint, but its modules may move together" {
  play(() => {
    club = Club.with_misfits()
    club.ann.send(club.locking("Alder", "Birch"))
    before = club.board(club.ann)
    submitting = club.submitting("Elm", club.between("Alder", "Birch"))
    for member in [club.bo, club.ann, club.coordinator] {
      expect member.send(submitting) fails e
        and e.message
          == "Alder and Birch are locked together. Choose another place, and submit again."
    }

    for order in [["Birch", "Alder", "Cedar", "Dogwood"], ["Alder", "Cedar", "Birch", "Dogwood"]] {
      expect club.coordinator.send(club.reordering(order)) fails e
        and e.message
          == "Alder and Birch are locked together. This order parts them, so nothing was saved."
    }

    expect club.board(club.ann) == before
    club.coordinator.send(club.reordering(["Cedar", "Dogwood", "Alder", "Birch"]))
    expect club.order() == ["Cedar", "Dogwood", "Alder", "Birch"]
      and club.locked() == ["Alder-Birch"]

    club.ann.send(club.locking("Alder", "Birch", is_locked: false))
    _ = club.bo.send(submitting)
  })
}

test "locks cancel nothing, outlast an edit, and go with their module" {
  play(() => {
    club = Club()
    club.clear_all()
    out_of_date = club.locking("Alder", "Birch")
    club.coordinator.send(club.locking("Alder", "Birch"))
    club.coordinator.send(club.locking("Birch", "Cedar"))
    expect club.board(club.ann).sheets.all(it => it.is_cleared)

    club.change(club.bo, "Birch", it => it.west.tracks = [100, 152])
    expect club.locked() == ["Alder-Birch", "Birch-Cedar"]
    line = club.line("Alder", :east)
    expect line.status is :out_of_tolerance and line.waiting_on == ["Bo"]

    club.bo.send(club.taking_out("Birch"))
    for call in [out_of_date, club.locking("Cedar", "Alder"), club.locking("Alder", "Alder")] {
      expect club.coordinator.send(call) fails e and e.message.contains("no longer meet there")
    }

    expect club.order() == ["Alder", "Cedar"] and club.locked().is_empty()
  })
}

test "a lock outlasts a restart, and doesn't change once the show is over" {
  play(() => {
    club = Club()
    club.coordinator.send(club.locking("Alder", "Birch"))
    kill()
    start([])
    expect club.locked() == ["Alder-Birch"]

    wait(until_show_is_over)
    for call in [club.locking("Alder", "Birch", is_locked: false), club.locking("Birch", "Cedar")] {
      expect club.coordinator.send(call) fails e and e.message.starts_with("That show is over")
    }

    expect club.locked() == ["Alder-Birch"]
  })
}

test "of a lock, a submission and a reorder at one joint at once, just one goes through" {
  play(() => {
    club = Club.with_misfits()
    locking = club.locking("Alder", "Birch")
    reordering = club.reordering(["Birch", "Alder", "Cedar", "Dogwood"])
    submitting = club.submitting("Elm", club.between("Alder", "Birch"))
    replies = simulate(only: [], () => {
      tasks.map_index(3, i => match i {
        0 => club.ann.post_call(locking)
        1 => club.bo.post_call(submitting)
        else => club.coordinator.post_call(reordering)
      })
    })

    happened = [
      club.locked() == ["Alder-Birch"],
      club.order().size == 5,
      club.order()[0] == "Birch",
    ]
    expect replies.map(it => it.status() < 300) == happened and happened.count(it => it) == 1
  })
}

// ## Through the page

test "an owner locks a joint on one sheet, everyone sees it, and she unlocks it on the other"
    with test_tabs {
  play(() => {
    club = Club.with_misfits()
    ann = club.ann.open_tab(club.address("Birch"))
    expect shown(ann, ".lock button") == ["Lock west joint"]
    ann.click("Lock west joint")
    expect club.locked() == ["Alder-Birch"]

    bo = club.bo.open_tab("/shows/{club.show_id}")
    expect shown(bo, ".joint-tag").map(it => it.ends_with("Locked")) == [true, false, false]
    for (name, joint) in [("Alder", "East joint"), ("Birch", "West joint")] {
      bo.visit(club.address(name))
      expect shown(bo, ".line:has(.lock-mark) h2") == [joint] and bo.count(css(".lock button")) == 0
    }

    ann.visit(club.address("Alder"))
    ann.click("Unlock east joint")
    expect club.locked().is_empty() and not ann.is_visible("Locked")
  })
}

test "a show that's over still shows its locks, and offers no way to change them" with test_tabs {
  play(() => {
    club = Club()
    club.coordinator.send(club.locking("Alder", "Birch"))
    wait(until_show_is_over)
    tab = club.coordinator.open_tab(club.address("Birch"))
    expect shown(tab, ".line:has(.lock-mark) h2") == ["West joint"]
    expect tab.count(css(".lock button")) == 0
  })
}

test "a press of Lock doesn't lock a neighbor that has only just arrived" with test_tabs {
  play(() => {
    club = Club()
    tab = club.coordinator.open_tab(club.address("Alder"))
    is_late = each(true, false)
    if is_late {
      tab.set_network(:late_request(2s))
      tab.click("Lock east joint")
    }

    club.bo.send(club.taking_out("Birch"))
    wait(10s)
    if not is_late { tab.click("Lock east joint") }
    expect tab.has_text(css("body"), "no longer meet there") == is_late
    expect club.locked().is_empty()
  })
}

test "a form that was opened before the lock is refused, and keeps what was typed" with test_tabs {
  play(() => {
    club = Club.with_misfits()
    tab = club.bo.open_tab("/shows/{club.show_id}/submit")
    tab.type("Place in the lineup", "Between Alder and Birch: 1 doesn't fit")
    tab.type("Name", "Elm")
    tab.type("West track 2 (mm)", "152.5")
    club.ann.send(club.locking("Alder", "Birch"))
    wait(each(0s, 5s))
    tab.click("Submit for sign-off")
    expect tab.is_visible(
      "Alder and Birch are locked together. Choose another place, and submit again."
    )
    expect club.order().size == 4 and tab.value("West track 2 (mm)") == "152.5"

    expect becomes_true(5s, () => tab.value("Place in the lineup") == "-1")
    expect shown(tab, "select option[value='-1']")
      == ["Alder and Birch are locked together. Choose a place again."]
    expect tab.count(css("option[value='1']")) == 0
    tab.type("Place in the lineup", "Between Birch and Cedar: 1 doesn't fit")
    tab.click("Submit for sign-off")
    expect club.order() == ["Alder", "Birch", "Elm", "Cedar", "Dogwood"]
    expect club.sheet("Elm").module.design.west.tracks == [100, 152.5]
  })
}

test "a dialog that was opened before the lock is refused, and keeps its order" with test_tabs {
  play(() => {
    club = Club()
    tab = reorder_dialog(club)
    drag_east(tab, 1, 2)
    club.coordinator.send(club.locking("Alder", "Birch"))
    wait(each(0s, 5s))
    tab.click("Save order")
    expect tab.is_visible(
      "Alder and Birch are locked together. This order parts them, so nothing was saved."
    )
    expect club.order() == ["Alder", "Birch", "Cedar"]
    expect becomes_true(
      5s,
      () => shown(tab, ".parted p") == ["Alder and Birch are locked together."],
    )
    expect shown(tab, ".order-row") == ["Birch", "Cedar", "Alder Locked to Birch"]

    drag_east(tab, 1, 2)
    expect tab.count(css(".parted")) == 0
    tab.click("Save order")
    expect club.order() == ["Cedar", "Alder", "Birch"] and club.locked() == ["Alder-Birch"]
  })
}

test "an order that parts two locks is warned of both, and refused for the westernmost"
    with test_tabs {
  play(() => {
    club = Club()
    club.coordinator.send(club.locking("Birch", "Cedar"))
    club.coordinator.send(club.locking("Alder", "Birch"))
    tab = reorder_dialog(club)
    drag_east(tab, 2, 1)
    expect shown(tab, ".order-row > div") == ["Alder", "Cedar", "Birch"]
    expect shown(tab, ".parted p")
      == ["Alder and Birch are locked together.", "Birch and Cedar are locked together."]

    tab.click("Save order")
    expect tab.is_visible(
      "Alder and Birch are locked together. This order parts them, so nothing was saved."
    )
    expect club.order() == ["Alder", "Birch", "Cedar"]
  })
}
