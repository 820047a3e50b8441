import splitmix

test "each hash that's repeated is suspected, however often" (hashes: List<u64>, picks: List<u8>) {
  if hashes.is_empty() { return }
  all = hashes + picks.map(pick => hashes[pick % hashes.size]) + List.filled(256, hashes[0])
  for at, is_suspect in suspects(all) {
    expect is_suspect or all.count(hash => hash == all[at]) == 1
  }
}

test "few others are" {
  expect suspects([]) == []
  expect suspects(List.filled_by(1000, at => splitmix.mix(u64(at)))).count(each => each) < 200
}
