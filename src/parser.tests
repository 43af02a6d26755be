const a_chain = "chain ice at=1h size=4GB readers=base due=20h\n"
const a_step = "step map base=3h mainland=10m output=5MB\n"
const a_window = "window at=2h for=3h rate=1MB/s reserved=250kB/s\n"

test "every kind of line is read" {
  found = parse("""
    # A comment, and then a blank line.

    run for=7d
    machines mainland=4 base=2  # in any order
    {a_window}{a_chain}  {a_step}
    outage at=1d for=30m
    slowdown site=base at=5h for=1h speed=25%
    noise lost=5% late=2% repeated=1%
    """)

  expect found.time_limit == 10_080
  expect (found.setup.base_machines, found.setup.mainland_machines) == (2, 4)
  expect found.setup.timetable.windows
    == [Window { opens: 120, length: 180, rate: 1_000_000, reserved: 250_000 }]

  step = Step { name: "map", base_time: 180, mainland_time: 10, output: 5_000_000 }
  expect found.setup.chains == [
    Chain {
      name: "ice",
      collected: 60,
      size: 4_000_000_000,
      readers: :base,
      due: 1200,
      steps: [step],
    },
  ]

  expect found.trouble.outages == [Period { start: 1440, length: 30 }]
  expect found.trouble.slowdowns == [
    Slowdown { equipment: :machines(:base), period: Period { start: 300, length: 60 }, speed: 25 },
  ]
  expect found.trouble.noise == Noise { lost: 5, late: 2, repeated: 1 }
}

test "by default a run has 30 days, one machine at the base and eight on the mainland" {
  expect parse("") == parse("run for=30d\nmachines base=1 mainland=8")
}

test "chains are put in order of deadline, and a tie keeps the file's order" {
  found = parse("""
    chain last at=5h size=1B readers=base due=1h
    {a_step}chain first at=1h size=1B readers=base due=2h
    {a_step}chain also-first at=0m size=1B readers=base due=3h
    {a_step}
    """)
  expect found.setup.chains.map(each => each.name) == ["first", "also-first", "last"]
}

test "priority comes before the deadline, and is normal unless it's given" {
  found = parse("""
    chain low at=0m size=1B readers=base due=1h priority=low
    {a_step}chain plain at=0m size=1B readers=base due=3h
    {a_step}chain tied at=0m size=1B readers=base due=3h priority=normal
    {a_step}chain sooner at=0m size=1B readers=base due=2h priority=normal
    {a_step}chain high at=0m size=1B readers=base due=9d priority=high
    {a_step}
    """)
  expect found.setup.chains.map(each => each.name) == ["high", "sooner", "plain", "tied", "low"]
}

fn complaint(text: Str) -> Text {
  _ = parse(text) catch e { return "{e.number}: {e.message}" }
  "accepted"
}

test complaint {
  ""                       => "accepted"
  "\nwalk for=1h"          => "2: a line can't begin with walk"
  "run"                    => "1: for= is missing"
  "run 7d"                 => "1: expected key=value, but found 7d"
  "run for=1d for=2d"      => "1: for= is given twice"
  "run for=1d at=2d"       => "1: at= isn't known here"
  "run for=0m"             => "1: for= should be at least 1m"
  "run for=90s"            => "1: for=90s should be whole minutes up to 3650d, such as 1d2h30m"
  "run for=1d\nrun for=2d" => "2: there is already a run line"
  "machines base=0"        => "1: base=0 should be a whole number, at least 1"
  "slowdown site=moon"     => "1: site=moon should be base, mainland or link"
  "noise lost=200%"        => "1: lost=200% should be a whole number from 0% to 100%"
  "chain at=1h"            => "1: a chain needs a name, with no = or control character in it"
  "step"                   => "1: a step needs a name, with no = or control character in it"
}

test "a slowdown can name the link, and readers can't" {
  expect parse("slowdown site=link at=2h for=6h speed=40%").trouble.slowdowns
    == [Slowdown { equipment: :link, period: Period { start: 120, length: 360 }, speed: 40 }]
  expect complaint("""
    window at=2h for=3h rate=1MB/s reserved=0B/s
    slowdown site=link at=0m for=1d speed=50%
    chain ice at=0m size=3GB readers=link due=12h
      step forecast base=9d mainland=40m output=20MB
    """)
    == "3: readers=link should be base or mainland"
}

// A whole chain, which is collected at 1h and due 20h later.
fn chain_with(keys: Str, name: Str = "ice") -> Text {
  "chain {name} at=1h size=4GB readers=base due=20h {keys}\n{a_step}"
}

fn complaint_about(keys: Str) -> Text { complaint(chain_with(keys)) }

test complaint_about {
  "expires=20h"              => "accepted"
  "expires=19h59m"           => "1: expires= can't be less than due="
  "priority=urgent"          => "1: priority=urgent should be high, normal or low"
  "every=1d"                 => "1: every= and times= have to be given together"
  "times=3"                  => "1: every= and times= have to be given together"
  "every=0m times=1"         => "1: every= should be at least 1m"
  "every=3649d23h times=2"   => "accepted"
  "every=3649d23h1m times=2" => "1: every= and times= put a collection after 3650d"
  "every=3650d times=1"      => "accepted"
}

expect complaint(a_chain.replace("20h", "0m expires=0m")) == "1: expires= should be at least 1m"

test "times= is a whole number from 1 to 100000" {
  times = each("0", "-1", "1.5", "100001", "9223372036854775808", "")
  expect complaint_about("every=1m times={times}")
    == "1: times={times} should be a whole number from 1 to 100000"
}

test "the line that takes the total of times= above 100000 is refused, and plain lines don't count" {
  full = chain_with("every=1m times=99999")
    + chain_with("", "sky")
    + chain_with("every=1m times=1", "fog")
  expect complaint(full + chain_with("every=1m times=1", "wind"))
    == "7: the file's total of times= can't be above 100000"
}

// Each chain is given as its name and its extra keys.
fn clash(first: (Str, Str), second: (Str, Str)) -> Text {
  complaint(chain_with(first.1, first.0) + chain_with(second.1, second.0))
}

const thrice = "every=1d times=3"

test clash {
  ("ice/2", ""), ("ice", thrice)     => "3: there is already a chain named ice/2"
  ("ice", thrice), ("ice/3", "")     => "3: there is already a chain named ice/3"
  ("ice", thrice), ("ice", thrice)   => "3: there is already a chain named ice/1"
  ("ice", thrice), ("ice/1", thrice) => "3: there is already a chain named ice/1"
  ("ice", thrice), ("ice", "")       => "3: there is already a chain named ice"
  ("ice", ""), ("ice", thrice)       => "3: there is already a chain named ice"
  ("ice", thrice), ("ice/4", "")     => "accepted"
  ("ice", thrice), ("ice/01", "")    => "accepted"
}

test "a repeating line's chains are numbered, and each has the steps and its own deadline" {
  found = parse(chain_with(thrice) + a_step + chain_with("every=1d times=1", "sky")).setup.chains
  expect found.map(each => "{each.name} {each.collected} {each.deadline()} {each.steps.size}")
    == ["ice/1 60 1260 2", "sky/1 60 1260 1", "ice/2 1500 2700 2", "ice/3 2940 4140 2"]
}

expect complaint(a_window + chain_with(thrice).replace(a_step, "")) == "2: this chain has no steps"

test "a loss of half a percent is refused for not being whole" {
  expect complaint("noise lost=0.5%") == "1: lost=0.5% should be a whole number from 0% to 100%"
}

test "a size or an output that ends in a small b is refused on its line" {
  size = each("8Gb", "10mb", "1Kib", "8b", "1.5b", "9Pb")
  advice = "should be bytes, with a capital B, since b means bits"
  expect complaint(a_chain.replace("4GB", size) + a_step) == "1: size={size} {advice}"
  expect complaint(a_chain + a_step.replace("5MB", size)) == "2: output={size} {advice}"
}

test "other sizes don't need a capital, or a B" {
  size = each("8GB", "8gB", "8G", "8g", "8000000000")
  found = parse(a_chain.replace("4GB", size) + a_step.replace("5MB", size)).setup.chains[0]
  expect found.size == 8_000_000_000 and found.steps[0].output == 8_000_000_000
}

expect complaint(a_chain.replace("4GB", "2PB"))
  == "1: size=2PB should be whole bytes, from 1B to 1PB"

test "a fraction in any number is accepted, or refused for not being whole" {
  valid = """
    run for=7m
    machines base=2 mainland=4
    window at=2m for=3m rate=900B/s reserved=250B/s
    chain ice at=1m size=4B readers=base due=20m
    step map base=3m mainland=10m output=5B
    outage at=1m for=30m
    slowdown site=base at=5m for=1m speed=25%
    noise lost=5% late=2% repeated=1%
    """
  for at in 1..valid.size {
    if not valid[at - 1].is_digit() or valid[at].is_digit() { continue }
    said = complaint("{valid[..at]}.5{valid[at..]}")
    expect said == "accepted" or said.contains("whole")
  }
}

test "chains and windows have to make sense" {
  expect complaint(a_step) == "1: a step has to follow its chain"
  expect complaint(a_window + a_chain) == "2: this chain has no steps"
  expect complaint(a_chain + a_step + a_chain) == "3: there is already a chain named ice"
  expect complaint(a_window + a_window) == "2: this window overlaps another"
  expect complaint(a_window.replace("2h", "23h") + a_window.replace("2h for=3h", "1h59m for=1h"))
    == "2: this window overlaps another"
  expect complaint(a_window.replace("250kB", "2MB")) == "1: more is reserved than the link carries"
  expect complaint(a_window.replace("3h", "25h")) == "1: a window can't be longer than a day"
  expect complaint(a_window.replace("2h", "24h"))
    == "1: a window repeats daily, so it has to open before 24h"
}

type LineEnd = lf | cr_lf | cr

// Blank lines that end in these ways. An LF just after a lone CR would make one CR LF with it.
fn blank_lines(ends: [LineEnd]) -> Text {
  var text = ""
  for end in ends {
    if end == :lf and text.ends_with("\r") { text.add(" ") }
    text.add(["\n", "\r\n", "\r"][Int(end)])
  }

  text
}

type Gap = List<LineEnd> where it.size > 0

test "however a file's lines end, it reads the same and has as many lines" (gaps: [Gap; 4]) {
  lines: List<Text> = ["# One day", "{a_window.trim()} # daily", a_chain.trim(), a_step.trim()]
  var file: Text = each("", "\u{feff}")
  for index, line in lines { file.add(line + blank_lines(gaps[index])) }
  expect parse(file) == parse(a_window + a_chain + a_step)
  expect complaint(file + "run") == "{gaps.sum(gap => gap.size) + 1}: for= is missing"
}
