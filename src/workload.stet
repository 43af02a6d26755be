// A site's jobs, and the rules for how long it keeps each one.
//
// A job is opened when the site first has any of a chain's data. It's dropped at the chain's
// expiry, or when the chain is closed, which is when the site learns that its result is published.
//
// There's one exception. If the base publishes its own result after sending any of the data, the
// mainland may still be busy with the chain, and estimates have to allow for that. So the job gets
// a `published_at`, and is kept until a frame from the mainland doesn't list it.
//
// No frame comes in an outage, so those jobs would pile up and slow every minute. The ones that are
// dormant can't affect an estimate, and are set aside until the next frame.
import ./chain { Chain, ChainId, Site }
import ./frame { Frame }
import ./job { Job }
import ./units { Minutes }

pub type Workload {
  site: Site,
  active: List<Job> = [],  // the most urgent first
  dormant: List<Job> = [],
  closed: List<Bool>,  // indexed by ChainId
  pub readonly closed_count: Int = 0,
  next_expiry: Int = Int.max_value(),  // no active job expires before this
}

// Whether each job has its own chain's description.
pub spec fn Workload.agrees_with(self, chains: [Chain]) -> Bool {
  (every each in @active { chains.get(each.id) == each.chain })
    and every each in @dormant { chains.get(each.id) == each.chain }
}

pub spec fn Workload.knows_next_expiry(self) -> Bool {
  every each in @active { each.chain.lasts_until(@next_expiry) }
}

pub fn Workload.new(site: Site, chain_count: Size) -> Workload {
  Workload { site, closed: List.filled(chain_count, false) }
}

// The jobs that aren't set aside, with the most urgent first.
pub fn Workload.jobs(self) -> edit [Job] { @active[..] }

pub fn Workload.is_closed(self, id: ChainId) -> Bool { @closed[id] }

// Returns the chain's job, which is added if it's new.
pub fn Workload.open(edit self, id: ChainId, described: Chain) -> edit Job {
  index = @position_of(id)
  if @active.get(index)?.id != id { @add(Job { id, chain: described, site: @site }) }
  @active[index]
}

fn Workload.position_of(self, id: ChainId) -> Size { @active.partition_point(each => each.id < id) }

fn Workload.add(edit self, take added: Job) {
  if added.chain.expiry() is some(expiry) { @next_expiry = min(@next_expiry, expiry) }
  @active.insert(@position_of(added.id), added)
}

// Notes that the chain's result is published. It does nothing if that's already known.
pub fn Workload.close(edit self, id: ChainId) {
  if replace(edit @closed[id], true) { return }
  @closed_count += 1
  @active.retain(each => each.id != id or each.published_at is not none)
}

// Closes a chain whose result this site has just computed and published.
pub fn Workload.close_own(edit self, id: ChainId, now: Minutes) {
  edit published = @active.first_where(each => each.id == id) else panic("it has just been run")
  if not published.uploads.is_empty() { published.published_at = now }
  @close(id)
  @set_dormant_aside()
}

// Stops waiting for the data that was sent from `first` to just before `until`.
pub fn Workload.write_off(edit self, first: Int, until: Int) {
  for edit each in @active { _ = each.write_off(first, until) }
  @set_dormant_aside()
}

// While nothing is heard, a job can only become dormant by being published or written off.
fn Workload.set_dormant_aside(edit self) {
  if not @active.any(each => each.is_dormant()) { return }
  @dormant.append(@active.filter(each => each.is_dormant()))
  @active.retain(each => not each.is_dormant())
}

// Of the published chains' jobs, keeps just those that the other site's newest frame lists. A
// dormant one that's listed becomes active again, since some of its data got there after all.
pub fn Workload.keep_listed(edit self, newest: Frame, now: Minutes) {
  @active.retain(each => each.published_at is none or newest.lists(each.id))
  while @dormant.pop() is some(each) {
    if newest.lists(each.id) and not each.chain.expires_before(now) { @add(each) }
  }
}

pub fn Workload.drop_expired(edit self, now: Minutes) {
  proved require @knows_next_expiry()
  claim @active == (old @active).filter(each => each.chain.lasts_until(now + 1))

  if now < @next_expiry { return }
  @active.retain(each => not each.chain.expires_by(now))
  @next_expiry = @active.filter_map(each => each.chain.expiry()).min() else Int.max_value()
}
