// All that the rules need to know of a member, which leaves out their email address.
import server/members { Member, Members }
import ./roles { Role }
import ./sample_members { is_sample_account, is_sample_member }

pub data Actor { id: Text, role: Role, is_sample: Bool }

// Whoever is behind a request or a change, which gives their id and their role's rank.
pub fn Actor.new(everyone: Members, id: Str, rank: Int) -> Actor {
  Actor { id, role: roles.with_rank(rank), is_sample: is_sample_member(everyone, id) }
}

pub fn Actor.of(member: Member) -> Actor {
  Actor { id: member.id, role: roles.with_rank(member.role), is_sample: is_sample_account(member) }
}
