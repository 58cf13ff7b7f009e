test "senders that each fit alone can be stuck together" {
  senders = [
    Sender { amount: 6, receivers: [0] },
    Sender { amount: 5, receivers: [0, 1] },
    Sender { amount: 6, receivers: [0] },
  ]

  expect find(senders, [12, 5]).is_empty()
  expect find(senders, [10, 9]) == [Bottleneck { senders: [0, 2], receivers: [0] }]
  expect find(senders, [12, 4]) == [Bottleneck { senders: [0, 1, 2], receivers: [0, 1] }]
}

test "bottlenecks that share no receiver are reported apart" {
  senders = [
    Sender { amount: 2, receivers: [1] },
    Sender { amount: 1, receivers: [] },
    Sender { amount: 0, receivers: [0, 1] },
    Sender { amount: 2, receivers: [0] },
  ]

  expect find(senders, [1, 0]) == [
    Bottleneck { senders: [0], receivers: [1] },
    Bottleneck { senders: [1], receivers: [] },
    Bottleneck { senders: [3], receivers: [0] },
  ]
}

test "amounts that don't fit in 32 bits are exact" {
  amount = each(0xffff_fffe, 0xffff_ffff, 0x1_0000_0000, 100_000_000_000)
  senders = [Sender { amount, receivers: [0] }]
  expect find(senders, [amount]).is_empty()
  expect find(senders, [amount - 1]) == [Bottleneck { senders: [0], receivers: [0] }]
}

test "the check refuses a group that isn't a bottleneck" {
  senders = [Sender { amount: 6, receivers: [0] }, Sender { amount: 5, receivers: [0, 1] }]
  expect passes_check(senders, [5, 9], Bottleneck { senders: [0], receivers: [0] })

  // These have just enough room, a way out, a sender that's counted twice, or no such receiver.
  expect not passes_check(senders, [6, 9], Bottleneck { senders: [0], receivers: [0] })
  expect not passes_check(senders, [6, 9], Bottleneck { senders: [0, 1], receivers: [0] })
  expect not passes_check(senders, [6, 9], Bottleneck { senders: [0, 0], receivers: [0] })
  expect not passes_check(senders, [5, 9], Bottleneck { senders: [0], receivers: [0, 2] })
}
