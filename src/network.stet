// A network that delays, reorders and loses messages, and that can be partitioned.
import random
import ./committee { Voter }
import ./node { Delay, Message, Tick }

pub type Percent = Int where 0 <= it <= 100

// From the tick `begins` until `heals`, no message passes from one group to another. A voter in no
// group can still reach everyone.
pub data Partition { begins: Tick, heals: Tick, groups: List<Set<Voter>> }

fn Partition.separates(self, a: Voter, b: Voter, now: Tick) -> Bool {
  @begins <= now < @heals
    and @groups.find_where(group => group.has(a)) is some(first)
    and @groups.find_where(group => group.has(b)) is some(second)
    and first != second
}

pub data Conditions { max_delay: Delay, loss: Percent = 0, partitions: List<Partition> = [] }

pub data Envelope { sender: Voter, receiver: Voter, message: Message }

pub type Network {
  conditions: Conditions,
  rng: random.Rng,
  in_flight: Map<Tick, List<Envelope>> = Map(),  // By the tick of arrival.
  pub readonly sent: Int = 0,
  pub readonly lost: Int = 0,
}

pub fn Network.new(take conditions: Conditions, take rng: random.Rng) -> Network {
  Network { conditions, rng }
}

pub fn Network.send(edit self, now: Tick, take envelope: Envelope) {
  @sent += 1
  arrival = now + 1 + @rng.below(@conditions.max_delay)
  is_cut_off = @conditions.partitions.any(partition => {
    [now, arrival].any(tick => partition.separates(envelope.sender, envelope.receiver, tick))
  })

  if is_cut_off or @rng.below(100) < @conditions.loss {
    @lost += 1
  } else {
    @in_flight.get_or_insert(arrival, []).push(envelope)
  }
}

// Call this for each tick in turn.
pub fn Network.arrivals(edit self, now: Tick) -> List<Envelope> {
  @in_flight.swap_remove(now) else []
}
