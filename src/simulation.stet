// Drives the two nodes and the link, a minute at a time.
import ./base { Base }
import ./chain { ChainId, Site }
import ./ledger { Publication }
import ./network { Network }
import ./node { Node }
import ./scenario { Scenario }
import ./timeline { Timeline }
import ./units { Minutes }

pub type Simulation {
  pub readonly scenario: Scenario,
  pub readonly now: Minutes = 0,
  pub readonly base: Base,
  pub readonly mainland: Node,
  pub readonly link: Network,
  base_speeds: Timeline,
  mainland_speeds: Timeline,
  link_speeds: Timeline,
  collections: Map<Minutes, List<ChainId>>,  // the chains whose datasets appear in each minute
  settled: Size = 0,                         // every chain with a lower id is published or expired
}
  // The two ledgers are at different sites, and both know where each chain's readers are.
  claim @base.node.site == :base and @mainland.site == :mainland
  claim @base.node.ledger.readers == @scenario.setup.chains.map(each => each.readers)
  claim @mainland.ledger.readers == @base.node.ledger.readers
  claim @base.node.setup == @scenario.setup and @mainland.setup == @scenario.setup

  // In every minute, all that's sent each way fits in an open window beside its reserve.
  claim every to: Site, minute: Int {
    @scenario.setup.timetable.has_room(minute, @link.load(to, minute), 100)
  }

  // It does so at the speed of each link slowdown that's in force, and so at the worst of them.
  claim every slowdown in @scenario.trouble.slowdowns, to: Site, minute: Minutes {
    if slowdown.slows(:link, minute) {
      @scenario.setup.timetable.has_room(minute, @link.load(to, minute), slowdown.speed)
    }
  }

  claim @scenario.trouble.is_heeded_by(@link_speeds, :link)

  // A frame is counted in the minute that it's sent in, and in no earlier or later one.
  claim every to: Site, minute: Int {
    if minute >= @now { @link.load(to, minute) == 0 }
  }

  claim every method {
    every to: Site, minute: Int {
      if minute != old @now { @link.load(to, minute) == (old @link).load(to, minute) }
    }
  }

// Runs until every chain is published or expired, or the time is up.
pub fn run(take given: Scenario, seed: Int) -> Simulation {
  claim result.scenario == old given

  var simulation = Simulation(given, seed)
  while simulation.now < simulation.scenario.time_limit and not simulation.is_finished() {
    simulation.tick()
  }

  simulation
}

fn Simulation.new(take given: Scenario, seed: Int) -> Simulation {
  var collections = Map<Minutes, List<ChainId>>()
  for id, each in given.setup.chains { collections.get_or_insert(each.collected, []).push(id) }

  Simulation {
    base: Base(given.setup),
    mainland: Node(:mainland, given.setup),
    link: Network(given.trouble, seed),
    base_speeds: given.trouble.speed_timeline(:machines(:base)),
    mainland_speeds: given.trouble.speed_timeline(:machines(:mainland)),
    link_speeds: given.trouble.speed_timeline(:link),
    collections,
    scenario: given,
  }
}

pub fn Simulation.node_at(self, site: Site) -> read Node {
  if site == :base { @base.node } else { @mainland }
}

// The report doesn't need this. It's here for its claims, which are about both sites at once.
pub fn Simulation.all_published(self) -> List<Publication> {
  // In any run, the two sites have published at most one result for a chain between them.
  claim every id: ChainId { result.count(entry => entry.chain == id) <= 1 } by {
    // The claims on Simulation make its ledgers the pair that this lemma needs.
    ledger.one_result_in_all(@base.node.ledger, @mainland.ledger, id)
  }

  // None was published after its expiry.
  claim every entry in result { @scenario.setup.chains[entry.chain].lasts_until(entry.at) }

  @base.node.ledger.entries + @mainland.ledger.entries
}

pub fn Simulation.publication(self, id: ChainId) -> Publication? {
  // Looking only at the readers' site misses nothing.
  claim every entry in @base.node.ledger.entries + @mainland.ledger.entries {
    (entry.chain == id) == (result == entry)
  }

  readers = @scenario.setup.chains[id].readers
  @node_at(readers).ledger.entry_for(id)
}

fn Simulation.is_finished(edit self) -> Bool {
  while @scenario.setup.chains.get(@settled) is some(next) {
    if not next.expires_by(@now) and @publication(@settled) is none { return false }
    @settled += 1
  }

  true
}

fn Simulation.tick(edit self) {
  @run_nodes()
  @deliver_frames()
}

// This also moves the clock on, so that no minute can be run twice.
fn Simulation.run_nodes(edit self) {
  if @collections.get(@now) is some(ids) {
    for id in ids { @base.collect(id) }
  }

  link_speed = @link_speeds.level_at(@now)
  @base.begin_minute(@now, @base_speeds.level_at(@now), link_speed)
  _ = @mainland.begin_minute(@now, @mainland_speeds.level_at(@now))

  if @scenario.setup.timetable.pass_at(@now) is some(pass) {
    window = pass.window.at_speed(link_speed)
    if @base.transmit(@now, window) is some(frame) { @link.send(:mainland, frame, pass) }
    if @mainland.transmit(@now, window) is some(frame) { @link.send(:base, frame, pass) }
  }

  @base.work(@now + 1)
  @mainland.work(@now + 1)
  @now += 1
}

fn Simulation.deliver_frames(edit self) {
  for delivery in take @link.deliver(@now) {
    match delivery.to {
      :base => @base.receive(@now, delivery.frame)
      :mainland => _ = @mainland.receive(@now, delivery.frame)
    }
  }
}
