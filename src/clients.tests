// Helpers that give a scene its people, each signed in.
import server/scenarios {
  Checkpoint, TestClient, anonymous, as_user, becomes_true, checkpoint, last_as_reply,
}
import ./account
import ./people
import ./reset
import ./roles { Role }
import ./sample

// The settings in `play` add a coordinator, who is `signed_in("admin")`.
pub fn signed_in(name: Str) -> TestClient {
  signing_in = Server.account.sign_in("{name}@example.com", "a-password")
  as_user(name).with_login(anonymous().post_call(signing_in))
}

// Returns someone whom the coordinator has invited, and their account's id.
pub fn invited(name: Str, role: Role = :member) -> (TestClient, Text) {
  (admin, since) = (signed_in("admin"), checkpoint())
  admin.send(Server.people.invite(name, "{name.lower_ascii()}@example.com", role))
  anonymous().send(Server.reset.set_password(mailed_code(name, since), "a-password"))
  (signed_in(name), id_of(admin, name))
}

// Returns the code that ends the link in the newest mail to them.
pub fn mailed_code(name: Str, since: Checkpoint) -> Text {
  to_them: Text = "MAIL {name.lower_ascii()}@example.com"
  expect becomes_true(20s, () => not since.outgoing_calls(to_them).is_empty())
  line = copy last_as_reply(since.outgoing_calls(to_them)).body.lines()[0]
  Text(line.cut('#').1 else line)
}

// This goes by their address, so it finds them whatever they're called.
pub fn id_of(staff: TestClient, name: Str) -> Text {
  everyone = staff.send(Server.people.list())
  copy (everyone.first_where(it => it.email == "{name.lower_ascii()}@example.com")
    else panic("not listed")).id
}

pub fn id_named(staff: TestClient, name: Str) -> Text {
  staff.send(Server.people.list()).first_where(it => it.name == name)?.id
    else panic("they aren't listed")
}

// ## The sample club

// Gives the coordinator.
pub fn with_sample() -> TestClient {
  coordinator = signed_in("admin")
  _ = coordinator.send(Server.sample.load("all-aboard-now"))
  coordinator
}

pub fn sample_member(name: Str) -> TestClient {
  signing_in = Server.account.sign_in("{name}@sample.example", "all-aboard-now")
  as_user(name).with_login(anonymous().post_call(signing_in))
}

// Makes Gus a coordinator.
pub fn sample_coordinator() -> TestClient {
  coordinator = signed_in("admin")
  coordinator.send(Server.people.set_role(id_named(coordinator, "Gus Tanaka"), :coordinator))
  sample_member("gus")
}
