// A simulated network. The same seed gives the same losses and delays.
import random
import ./command { Member }
import ./message { Message }

// Simulated time, in ticks since the start.
pub type Time = Size

pub const ms_per_tick = 10

pub table Weather | loss_percent: Int | repeat_percent: Int | max_delay_ticks: Int {
  calm            | 0                 | 0                   | 1
  lossy           | 10                | 5                   | 4
  stormy          | 30                | 10                  | 15
}

pub type Network {
  rng: random.Rng,
  pub readonly weather: Weather = :calm,
  pub readonly cut_off: Set<Member> = Set(),    // These reach each other, and none of the rest.
  in_flight: Map<Time, List<Message>> = Map(),  // By when they arrive.
}

pub fn Network.new(rng: random.Rng) -> Network { Network { rng } }

pub fn Network.set_weather(edit self, weather: Weather) { @weather = weather }

// Replaces any earlier partition. With no members, it heals the network.
pub fn Network.partition(edit self, cut_off: [Member]) { @cut_off = Set.of(cut_off) }

// Ends the partition for one node. What it sent while it was cut off still doesn't get out.
pub fn Network.reconnect(edit self, member: Member) {
  if not @cut_off.has(member) { return }

  for _, edit messages in @in_flight { messages.retain(message => message.from.member != member) }
  @cut_off.swap_remove(member)
}

pub fn Network.send(edit self, take message: Message, now: Time) {
  if @rng.below(100) < @weather.loss_percent { return }
  if @rng.below(100) < @weather.repeat_percent { @schedule(message, now) }
  @schedule(message, now)
}

fn Network.schedule(edit self, take message: Message, now: Time) {
  arrival = now + @rng.between(1, @weather.max_delay_ticks)
  @in_flight.get_or_insert(arrival, []).push(message)
}

fn Network.connects(self, one: Member, other: Member) -> Bool {
  @cut_off.has(one) == @cut_off.has(other)
}

// Removes and returns the messages that arrive now. A partition also drops those already under way.
pub fn Network.arrivals(edit self, now: Time) -> List<Message> {
  var messages = @in_flight.swap_remove(now) else return []
  messages.retain(message => @connects(message.from.member, message.to.member()))
  messages
}
