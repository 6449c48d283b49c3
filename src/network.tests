import ./message { between }

// Sends 200 messages from n1 to `to`, numbered by their terms, and returns the numbers that arrive.
fn delivered(weather: Weather, to: Member = 1, cut_off: [Member] = []) -> List<Int> {
  var network = Network(random.new(1)), terms = List<Int>()
  network.set_weather(weather)
  for term in 0..200 { network.send(between(from: 0, to, term, body: :vote), 0) }
  network.partition(cut_off)
  for now in 0..=weather.max_delay_ticks {
    for message in network.arrivals(now) { terms.push(message.term) }
  }

  terms
}

test "a calm network delivers everything once, in order" {
  expect delivered(:calm) == List.filled_by(200, term => term)
}

test "a rough network loses, repeats and reorders" {
  terms = delivered(each(:lossy, :stormy))
  distinct_count = Set.of(terms).size
  expect 100 < distinct_count < 200
  expect terms.size > distinct_count
  expect not terms.is_sorted()
}

test "a partition drops only what crosses it" {
  expect delivered(:calm, to: 1, cut_off: [0, 1]).size == 200
  expect delivered(:calm, to: 2, cut_off: [0, 1]).is_empty()
  expect delivered(:calm, to: 2, cut_off: [2]).is_empty()
}

test "a node that's reconnected gets through from then on, and the rest stay cut off" {
  var network = Network(random.new(1))
  network.partition([0, 1])
  network.send(between(from: 0, to: 2, term: 1, body: :vote), 0)
  network.reconnect(0)
  for to in [1, 2] { network.send(between(from: 0, to, term: 2, body: :vote), 0) }

  expect network.arrivals(1).map(message => (message.to.member(), message.term)) == [(2, 2)]
}
