// What a scientist describes: a dataset, and the steps that turn it into a result.
import ./units { ByteCount, Minutes }

pub type Site = base | mainland

pub type Priority = high | normal | low

// A chain's position in order of priority, then deadline, then the file. A lower id is more urgent.
pub type ChainId = Size

// The data after this many steps. Stage 0 is the raw dataset, and the last stage is the result.
pub type Stage = Size

pub data Step { name: Text, base_time: Minutes, mainland_time: Minutes, output: ByteCount }

pub data Chain {
  name: Text,
  collected: Minutes,  // when the dataset appears at the base
  size: ByteCount,
  readers: Site,
  due: Minutes,              // counted from `collected`
  expires: Minutes? = none,  // counted from `collected`
  priority: Priority = :normal,
  steps: List<Step> = [],
  line_index: Size = 0,  // which of the file's chain lines describes it
}

pub fn Site.other(self) -> Site {
  if self == :base { :mainland } else { :base }
}

// Work is counted in hundredths of a minute, so a machine at 25% speed does 25 in a minute.
pub const full_speed = 100

pub fn Step.work_at(self, site: Site) -> Int {
  full_speed * match site {
    :base => @base_time
    :mainland => @mainland_time
  }
}

pub fn Chain.deadline(self) -> Int { @collected + @due }

// Whether the result is still worth having at this time.
pub spec fn Chain.lasts_until(self, time: Int) -> Bool {
  if @expires is some(expires) { time <= @collected + expires }
}

pub fn Chain.expiry(self) -> Int? { @collected + try @expires }

// This is true from the minute of the expiry, which is when the sites drop the chain.
pub fn Chain.expires_by(self, now: Minutes) -> Bool { @expiry() is some(expiry) and expiry <= now }

// This is true a minute later, since a result, data or news counts if it arrives at the expiry.
pub fn Chain.expires_before(self, arrival: Minutes) -> Bool {
  @expiry() is some(expiry) and expiry < arrival
}

pub fn Chain.last_stage(self) -> Stage { @steps.size }

pub fn Chain.size_at(self, stage: Stage) -> ByteCount {
  claim if stage == 0 { result == @size }
  claim every index, step in @steps {
    if stage == index + 1 { result == step.output }
  }

  if stage == 0 { @size } else { @steps[stage - 1].output }
}
