import calls { Edit }
import test_tabs { open_tab }
import server/scenarios { anonymous, checkpoint, kill, start }
import ./account
import ./clients { id_of, invited, mailed_code, signed_in }
import ./club { Club }
import ./main { play }
import ./people
import ./reset
import ./rules/name_rules { members_name_taken }

test "a coordinator invites an inspector, changes their role, and disables them"
    with scenarios, test_tabs {
  play(() => {
    (office, since) = (signed_in("admin").open_tab("/"), checkpoint())
    office.click("People")
    office.click("Invite someone")
    office.type("Their name", "ann")
    office.type("Their email", "ann@example.com")
    office.type("Their role", "Track inspector")
    office.click("Invite")
    anonymous().send(Server.reset.set_password(mailed_code("ann", since), "a-password"))

    ann = signed_in("ann")
    expect ann.send(Server.account.me()).role is :track_inspector
    office.click("Manage ann@example.com")
    office.click("Make wiring inspector")
    expect ann.send(Server.account.me()).role is :wiring_inspector
    office.click("Manage ann@example.com")
    office.click("Disable")
    expect ann.send(Server.account.me()) fails e and e.kind is :signed_out
  })
}

test "an inspector can't list, invite, promote or disable anyone" with scenarios {
  play(() => {
    ((ann, _), (_, bo_id)) = (invited("ann", :track_inspector), invited("bo"))
    inviting = Server.people.invite("cy", "cy@example.com", :member)
    expect ann.send(inviting) fails e and e.kind is :forbidden
    expect ann.send(Server.people.list()) fails e and e.kind is :forbidden
    expect ann.send(Server.people.set_role(bo_id, :wiring_inspector)) fails e
      and e.kind is :forbidden
    expect ann.send(Server.people.set_disabled(bo_id, true)) fails e and e.kind is :forbidden
  })
}

test "a coordinator can disable another, even the first, but not themselves" with scenarios {
  play(() => {
    ((ann, ann_id), first) = (invited("ann", :coordinator), signed_in("admin"))
    ann.send(Server.people.set_disabled(id_of(ann, "admin"), true))
    expect first.send(Server.people.list()) fails e and e.kind is :signed_out
    expect ann.send(Server.people.set_disabled(ann_id, true)) fails e and e.kind is :forbidden
  })
}

test "a coordinator who's added by a new ADMIN_EMAIL can be told from the first" with scenarios {
  play(() => {
    kill()
    start(["ADMIN_EMAIL=next@example.com"])
    expect signed_in("next").send(Server.people.list()).map(it => it.name)
      == ["Coordinator", "Coordinator 2"]
  })
}

test "someone who's invited is waited on and holds their name, until that's withdrawn"
    with scenarios {
  play(() => {
    (club, since) = (Club(), checkpoint())
    club.coordinator.send(Server.people.invite("Una", "una@example.com", :track_inspector))
    (code, renaming) = (mailed_code("una", since), Server.account.rename(Edit.of("Cy", "Una")))
    expect club.line("Birch", :track).waiting_on == ["Tess", "Una"]
    expect club.cy.send(renaming) fails e and e.message == members_name_taken

    club.coordinator.send(Server.people.withdraw(id_of(club.coordinator, "Una")))
    expect club.line("Birch", :track).waiting_on == ["Tess"]
    expect anonymous().send(Server.reset.set_password(code, "a-password")) fails _
    expect club.cy.send(renaming) == "Una"
  })
}

test "an owner who's disabled keeps their name, and can reply once they're enabled again"
    with scenarios {
  play(() => {
    club = Club()
    club.tess.send(club.deciding("Birch", :track, :sent_back, "A rail is loose."))
    club.set_disabled("Bo", true)
    expect club.line("Birch", :track).waiting_on == ["an owner who has left"]
    expect club.cy.send(Server.account.rename(Edit.of("Cy", "Bo"))) fails e
      and e.message == members_name_taken

    club.set_disabled("Bo", false)
    expect club.line("Birch", :track).waiting_on == ["Bo"]
    signed_in("bo").send(club.asking_again("Birch", :track, "It's spiked down."))
    expect club.line("Birch", :track).waiting_on == ["Tess"]
  })
}
