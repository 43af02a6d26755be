// The simulated satellite link. It loses, delays and repeats frames, and meters what's sent.
import random
import ./chain { ChainId, Site }
import ./frame { Frame, bytes_in }
import ./scenario { Noise, Trouble }
import ./timeline { Timeline }
import ./timetable { Pass }
import ./units { Minutes, Percent }

const max_extra_delay = 10

// One direction's traffic in one pass, in bytes, including headers.
pub data Traffic { sent: Int = 0, lost: Int = 0, busiest_minute: Int = 0 }

pub data Usage { pass: Pass, north: Traffic = Traffic {}, south: Traffic = Traffic {} }

pub data Delivery { to: Site, due: Int, frame: Frame }

// What has been sent one way in the latest minute that had a frame.
data Tally { minute: Minutes = 0, bytes: Int = 0 }

spec data Transmission { to: Site, minute: Int, bytes: Int }

pub type Network {
  weather: Timeline,
  noise: Noise,
  rng: random.Rng,
  in_flight: List<Delivery> = [],
  north: Tally = Tally {},
  south: Tally = Tally {},
  history: ProofOnly<List<Transmission>> = proof_only([]),
  pub readonly usage: List<Usage> = [],
  pub readonly data_sent: Map<ChainId, Int> = Map(),  // both ways, even if it was lost
}
  // No frame gets onto the link without being counted.
  claim every delivery in @in_flight { @history.has(transmission(delivery.to, delivery.frame)) }

spec fn transmission(to: Site, frame: Frame) -> Transmission {
  Transmission { to, minute: frame.sent_at, bytes: bytes_in(frame) }
}

// All that was sent one way in a minute, including any frames that were lost.
pub spec fn Network.load(self, to: Site, minute: Int) -> Int {
  @history.sum(sent => if sent.to == to and sent.minute == minute { sent.bytes } else { 0 })
}

pub fn Network.new(trouble: Trouble, seed: Int) -> Network {
  Network { weather: trouble.outage_timeline(), noise: trouble.noise, rng: random.new(seed) }
}

pub fn Network.is_down(self, minute: Minutes) -> Bool { @weather.level_at(minute) == 0 }

// Unless something goes wrong, the frame arrives as the next minute begins.
pub fn Network.send(edit self, to: Site, frame: Frame, pass: Pass) {
  // Any frame fits beside the reserve at the timetable's rate. Simulation's claims cover slowdowns.
  proved require bytes_in(frame) + 60 * pass.window.reserved <= 60 * pass.window.rate

  claim every site: Site, minute: Int {
    added = if site == to and minute == frame.sent_at { bytes_in(frame) } else { 0 }
    @load(site, minute) == (old self).load(site, minute) + added
  }

  @history = proof_only(@history + [transmission(to, frame)])
  is_lost = @is_down(frame.sent_at) or @happens(@noise.lost)
  @meter(to, pass, frame, is_lost)
  if is_lost { return }

  copies = if @happens(@noise.repeated) { 2 } else { 1 }
  for _ in 0..copies {
    delay = if @happens(@noise.late) { @rng.between(1, max_extra_delay) } else { 0 }
    @in_flight.push(Delivery { to, due: frame.sent_at + 1 + delay, frame })
  }
}

pub fn Network.deliver(edit self, now: Minutes) -> List<Delivery> {
  arrived = @in_flight.filter(delivery => delivery.due <= now)
  @in_flight.retain(delivery => delivery.due > now)
  arrived
}

fn Network.happens(edit self, chance: Percent) -> Bool { @rng.below(100) < chance }

fn Network.meter(edit self, to: Site, pass: Pass, frame: Frame, is_lost: Bool) {
  bytes = frame.size()
  edit tally = if to == :mainland { @north } else { @south }
  if tally.minute != frame.sent_at { tally = Tally { minute: frame.sent_at } }
  tally.bytes += bytes

  if @usage.last()?.pass != pass { @usage.push(Usage { pass }) }
  edit latest = @usage[@usage.size - 1]
  edit traffic = if to == :mainland { latest.north } else { latest.south }
  traffic.sent += bytes
  if is_lost { traffic.lost += bytes }
  traffic.busiest_minute = max(traffic.busiest_minute, tally.bytes)

  for chunk in frame.chunks {
    @data_sent.get_or_insert(chunk.chain, 0) += chunk.span.size()
  }
}
