fn letter(sender: Voter, receiver: Voter) -> Envelope {
  Envelope { sender, receiver, message: :catch_up(1) }
}

test "each message arrives once, after one tick to the longest delay" (seed: u32) {
  var network = Network(Conditions { max_delay: 3 }, random.new(seed))
  for _ in 0..200 { network.send(10, letter(0, 1)) }
  var counts = List<Int>()
  for now in 10..=14 { counts.push(network.arrivals(now).size) }
  expect counts[0] == 0 and counts[1..4].all(count => count > 0) and counts[4] == 0
  expect counts.sum() == 200 and network.arrivals(11) == []
}

test "about the given share of messages is lost" {
  (loss, least, most) = each((0, 0, 0), (30, 250, 350), (100, 1000, 1000))
  var network = Network(Conditions { max_delay: 1, loss }, random.new(1))
  for _ in 0..1000 { network.send(0, letter(0, 1)) }
  expect network.sent == 1000 and least <= network.lost <= most
  expect network.arrivals(1).size == 1000 - network.lost
}

fn gets_through(sender: Voter, receiver: Voter, now: Tick) -> Bool {
  partition = Partition { begins: 10, heals: 20, groups: [Set.of([0, 1]), Set.of([2])] }
  var network = Network(Conditions { max_delay: 1, partitions: [partition] }, random.new(1))
  network.send(now, letter(sender, receiver))
  network.arrivals(now + 1) == [letter(sender, receiver)]
}

test "a partition stops what leaves or arrives while it lasts" {
  expect gets_through(0, 2, each(8, 20))
  expect not gets_through(0, 2, each(9, 10, 19)) and not gets_through(2, 1, 15)
}

test "a partition spares each group's own messages, and a voter that's in no group" {
  expect gets_through(0, 1, 15) and gets_through(3, each(0, 2), 15) and gets_through(2, 3, 15)
}

test "partitions that overlap each cut their own groups apart" {
  partitions =
    [1, 2].map(other => Partition { begins: 0, heals: 9, groups: [Set.of([0]), Set.of([other])] })

  var network = Network(Conditions { max_delay: 1, partitions }, random.new(1))
  for (sender, receiver) in [(0, 1), (0, 2), (1, 2)] { network.send(5, letter(sender, receiver)) }
  expect network.arrivals(6) == [letter(1, 2)]
}
