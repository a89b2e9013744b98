import ./readiness { is_sound }

// Loading the sample is exempt from `State.rules`. They keep a sound lineup sound from then on.
test "the sample's lineup starts out sound" {
  members = SampleMember.all.map(it => Actor { id: it.name, role: it.role, is_sample: true })
  lineup = sample_lineup(members, Moment.epoch())
  claim is_sound(lineup)
}
