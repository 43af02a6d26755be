// Reads a scenario file. README.md describes the format.
import ./chain { Chain, Step }
import ./fields { Fields, Mistake }
import ./scenario { Noise, Scenario, Slowdown }
import ./series { Repeat, Series, max_times }
import ./timeline { Period }
import ./timetable { Window }
import ./units { horizon, minutes_per_day }

pub data BadLine { number: Int, message: Text }

table Keyword | is_named: Bool | may_repeat: Bool {
  run         | false          | false
  machines    | false          | false
  window      | false          | true
  chain       | true           | true
  step        | true           | true
  outage      | false          | true
  slowdown    | false          | true
  noise       | false          | false
}

type Parser {
  scenario: Scenario = Scenario {},
  seen: Set<Keyword> = Set(),
  named_at: Map<Text, Int> = Map(),  // the line of each chain's name, whether written or made
  total_times: Int = 0,
}
  claim @scenario.setup.timetable.has_one_window_at_a_time()

pub fn parse(text: Str) -> Scenario {
  claim if succeeds { result.setup.timetable.has_one_window_at_a_time() }

  var parser = Parser {}
  with_lf = text.replace("\r\n", "\n").replace("\r", "\n")  // `lines` doesn't know a lone CR.
  for index, line in with_lf.lines() {
    words = line.cut('#').0.words().list()
    if words.is_empty() { continue }
    number = index + 1
    parser.add_line(number, words) catch e { fail BadLine { number, message: e.message } }
  }

  edit chains = parser.scenario.setup.chains
  chains = parser.scenario.chain_lines.flat_map(line => line.chains())
  if chains.first_where(each => each.steps.is_empty()) is some(empty) {
    fail BadLine { number: parser.named_at[empty.name], message: "this chain has no steps" }
  }

  chains.sort_by(each => (Int(each.priority), each.deadline()))
  parser.scenario
}

fn Parser.add_line(edit self, number: Int, words: [Str]) {
  keyword = Keyword.from_name(words[0])
    else fail Mistake { message: "a line can't begin with {words[0]}" }
  is_first = @seen.add(keyword)
  demand(is_first or keyword.may_repeat, "there is already a {keyword.name} line")
  if keyword.is_named {
    has_name = words.size > 1 and is_name(words[1])
    demand(has_name, "a {keyword.name} needs a name, with no = or control character in it")
  }

  var pairs = Fields(words[if keyword.is_named { 2 } else { 1 }..])
  match keyword {
    :run => @scenario.time_limit = pairs.length("for")
    :machines => {
      @scenario.setup.base_machines = pairs.machines("base")
      @scenario.setup.mainland_machines = pairs.machines("mainland")
    }
    :window => @add_window(edit pairs)
    :chain => @add_chain(number, words[1], edit pairs)
    :step => @add_step(words[1], edit pairs)
    :outage => @scenario.trouble.outages.push(read_period(edit pairs))
    :slowdown => @scenario.trouble.slowdowns.push(read_slowdown(edit pairs))
    :noise => @scenario.trouble.noise = read_noise(edit pairs)
  }

  pairs.finish()
}

fn demand(is_met: Bool, message: Str) {
  if not is_met { fail Mistake { message } }
}

fn is_name(word: Str) -> Bool { word.chars.all(c => c != '=' and not c.is_unsafe_to_print()) }

fn Parser.add_window(edit self, edit pairs: Fields) {
  at = pairs.time("at")
  length = pairs.length("for")
  rate = pairs.rate("rate")
  reserved = pairs.rate("reserved")
  demand(at < minutes_per_day, "a window repeats daily, so it has to open before 24h")

  window = Window { opens: at, length, rate, reserved }
  edit windows = @scenario.setup.timetable.windows
  demand(window.length <= minutes_per_day, "a window can't be longer than a day")
  demand(window.reserved <= window.rate, "more is reserved than the link carries")
  demand(not windows.any(other => other.overlaps(window)), "this window overlaps another")
  windows.push(window)
}

fn Parser.add_chain(edit self, number: Int, name: Str, edit pairs: Fields) {
  repeat = read_repeat(edit pairs)
  if repeat is some(given) { @total_times += given.times }
  demand(@total_times <= max_times, "the file's total of times= can't be above {max_times}")

  names = series.chain_names(name, repeat)
  for each in names { @use_name(number, each) }
  if repeat is not none { @use_name(number, name) }

  line = Series { written: read_chain(name, @scenario.chain_lines.size, edit pairs), repeat }
  last_collection = line.collection(names.size - 1)
  demand(last_collection <= horizon, "every= and times= put a collection after 3650d")
  @scenario.chain_lines.push(line)
}

fn Parser.use_name(edit self, number: Int, name: Str) {
  demand(not @named_at.has(name), "there is already a chain named {name}")
  @named_at[name] = number
}

fn read_repeat(edit pairs: Fields) -> Repeat? {
  demand(pairs.has("every") == pairs.has("times"), "every= and times= have to be given together")
  if not pairs.has("every") { return none }
  Repeat { interval: pairs.length("every"), times: pairs.times("times") }
}

fn read_chain(name: Str, line_index: Size, edit pairs: Fields) -> Chain {
  var described = Chain {
    name,
    collected: pairs.time("at"),
    size: pairs.bytes("size"),
    readers: pairs.site("readers"),
    due: pairs.time("due"),
    line_index,
  }

  if pairs.has("priority") { described.priority = pairs.priority("priority") }
  if pairs.has("expires") {
    expires = pairs.length("expires")
    demand(expires >= described.due, "expires= can't be less than due=")
    described.expires = expires
  }

  described
}

fn Parser.add_step(edit self, name: Str, edit pairs: Fields) {
  edit latest = @scenario.chain_lines.last()
    else fail Mistake { message: "a step has to follow its chain" }
  latest.written.steps.push(Step {
    name,
    base_time: pairs.length("base"),
    mainland_time: pairs.length("mainland"),
    output: pairs.bytes("output"),
  })
}

fn read_period(edit pairs: Fields) -> Period {
  Period { start: pairs.time("at"), length: pairs.length("for") }
}

fn read_slowdown(edit pairs: Fields) -> Slowdown {
  Slowdown {
    equipment: pairs.equipment("site"),
    period: read_period(edit pairs),
    speed: pairs.percent("speed"),
  }
}

fn read_noise(edit pairs: Fields) -> Noise {
  var noise = Noise {}
  if pairs.has("lost") { noise.lost = pairs.percent("lost") }
  if pairs.has("late") { noise.late = pairs.percent("late") }
  if pairs.has("repeated") { noise.repeated = pairs.percent("repeated") }
  noise
}
