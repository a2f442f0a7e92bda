import crc

test "a made-up problem reveals every confusion" (policy: Policy, seed: u32) {
  expect diagnosis.revealed_by(revealing_problem(policy, seed)) == diagnosis.suspects(policy)
}

// Suggestions have been published, and practice only stays clear of those that can still be made.
test "Suggest makes the problems that it always has" {
  var listing = ""
  for policy in Policy.all {
    for seed in 0..100 {
      given = revealing_problem(policy, seed)
      listing.add("{given.quantum}:")
      for process in given.processes { listing.add("{process.arrival},{process.work};") }
    }
  }

  expect crc.crc32(0, listing) == 2431758219
}
