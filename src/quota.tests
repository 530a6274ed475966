test "a sender may have 100,000 pieces, however small" {
  var state = State {}
  quota = Quota { bytes_per_sender: 10 }
  for id in 0..100_000 {
    quota.charge(edit state, "{id}", Charge { sender: "ann", size: 0 })
  }

  expect quota.charge(edit state, "more", Charge { sender: "ann", size: 0 }) fails error.Error {
    status: 403,
    ..,
  }

  quota.charge(edit state, "more", Charge { sender: "bo", size: 0 })
}
