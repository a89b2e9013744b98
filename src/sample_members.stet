// The sample club's nine members, and how their accounts are told from real ones. They share a
// password that anyone may have been given, so access.stet keeps them to the sample show.
import server/members { Member, Members }
import ./roles { Role }

pub table SampleMember | full_name: Str   | role: Role {
  tess                 | "Tess Okafor"    | :track_inspector
  ivan                 | "Ivan Petrov"    | :track_inspector
  walt                 | "Walt Lindqvist" | :wiring_inspector
  ruth                 | "Ruth Delgado"   | :member
  gus                  | "Gus Tanaka"     | :member
  priya                | "Priya Nair"     | :member
  hank                 | "Hank Moreau"    | :member
  june                 | "June Whitlock"  | :member
  omar                 | "Omar Haddad"    | :member
}

// No mail can reach this domain.
pub fn SampleMember.email(self) -> Text { "{@name}@sample.example" }

// An account's address never changes, so this holds whatever name or role it's given.
pub fn is_sample_account(member: Member) -> Bool {
  SampleMember.all.any(it => it.email() == member.name)
}

pub fn is_sample_member(everyone: Members, id: Str) -> Bool {
  everyone.get(id) is some(member) and is_sample_account(member)
}

pub fn sample_accounts(everyone: Members) -> List<Member> {
  everyone.list().items.filter(is_sample_account)
}
