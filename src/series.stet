// One chain line and its steps, which may stand for many chains.
import ./chain { Chain }
import ./units { Minutes }

// The most that a file's repeating lines may make between them.
pub const max_times = 100_000

pub type Times = Int where 1 <= it <= max_times

pub data Repeat { interval: Minutes, times: Times }

pub data Series { written: Chain, repeat: Repeat? }

// The names of the chains that a line stands for, in order of collection.
pub fn chain_names(name: Str, repeat: Repeat?) -> List<Text> {
  times = repeat?.times else return [name]
  List.filled_by(times, index => "{name}/{index + 1}")
}

pub fn Series.collection(self, index: Int) -> Int {
  @written.collected + if @repeat is some(repeat) { index * repeat.interval } else { 0 }
}

pub fn Series.chains(self) -> List<Chain> {
  names = chain_names(@written.name, @repeat)
  List.filled_by(names.size, index => Chain {
    ..@written,
    name: names[index],
    collected: @collection(index),
  })
}
