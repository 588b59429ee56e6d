import ./witness { Witness }

// Sends 1,000 messages in round 1, and returns their numbers by the round in which they arrive.
fn arrivals_by_round(edit network: Network) -> List<List<Size>> {
  for number in 0..1000 {
    var sender = Witness.new(number)
    for envelope in sender.tick(0) { network.send(1, envelope) }
  }

  List.filled_by(10, index => network.arrivals(index + 1).map(envelope => envelope.from))
}

test "with no loss, every message arrives once, within the delay" (seed: u16) {
  var network = Network(Conditions { loss: 0, max_delay: 3 }, random.new(seed))
  rounds = arrivals_by_round(edit network)
  expect rounds.flat_map(numbers => numbers).sorted() == List.filled_by(1000, number => number)
  for index, numbers in rounds { expect numbers.is_empty() == not (1 <= index <= 3) }
  expect not rounds[1].is_sorted()
}

test "about the given share is lost, and each loss is counted" {
  loss = each(30, 100)
  var network = Network(Conditions { loss, max_delay: 3 }, random.new(1))
  arrived = arrivals_by_round(edit network).sum(numbers => numbers.size)
  expect network.sent == 1000 and network.lost == 1000 - arrived
  expect if loss == 100 { arrived == 0 } else { 650 <= arrived <= 750 }
}

test "a message that's lost isn't also blocked" {
  var network = Network(Conditions { loss: 30, max_delay: 3 }, random.new(1))
  for id in 1..1000 { network.move_to(id, 1) }
  expect arrivals_by_round(edit network).flat_map(numbers => numbers).all(number => number == 0)
  expect 250 <= network.lost <= 350 and 999 <= network.lost + network.blocked <= 1000
}

test "only the groups when a message is sent, and when it's due, decide whether it's blocked" {
  (when_sent, between, when_due) = (each(true, false), each(true, false), each(true, false))
  var network = Network(Conditions { loss: 0, max_delay: 1 }, random.new(1))
  var sender = Witness.new(0)
  network.move_to(0, 1)
  network.move_to(1, if when_sent { 1 } else { each(none, some(2)) })
  for envelope in sender.tick(1) { network.send(1, envelope) }
  expect network.blocked == Int(not when_sent)

  network.move_to(1, if between { 1 } else { none })
  network.move_to(0, 3)
  network.move_to(1, if when_due { 3 } else { each(none, some(1)) })
  arrived = network.arrivals(2).size
  expect arrived == Int(when_sent and when_due) and network.blocked == 1 - arrived
}
