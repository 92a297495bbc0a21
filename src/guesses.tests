fn caller(network: u32, is_public: Bool, subnet: u64 = 1) -> net.PeerKey {
  net.PeerKey { network, subnet, is_public }
}

test "a public address has one allowance for all codes, and a private one has one for each" {
  expect guesser(caller(7, true), "ACME") == guesser(caller(7, true), "BOLT")
  expect guesser(caller(7, false), "ACME") != guesser(caller(7, false), "BOLT")
}

test "an address can't use up another's allowance, or get more by changing its subnet" {
  is_public = each(false, true)
  expect guesser(caller(7, is_public), "ACME") != guesser(caller(8, is_public), "ACME")
  expect guesser(caller(7, is_public), "ACME") == guesser(caller(7, is_public, subnet: 2), "ACME")
}
