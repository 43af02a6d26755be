// Random runs that end while results are still to come.
import random
import ../chain { Chain }
import ../parser
import ../report
import ../samples { rows_of }
import ../simulation
import ../units { Minutes, show_length, show_time }

// Times are whole hours, so that the run often ends just at a deadline, an expiry or a collection.
fn random_file(seed: Int) -> Text {
  var rng = random.new(seed)
  var file = """
    run for={rng.between(1, 12)}h
    window at=2h for=9h rate=2kB/s reserved=1kB/s
    outage at={rng.below(12)}h for=1d
    """
  for name in ["wind", "ice", "sky"] {
    due = rng.below(5)
    file.add("\nchain {name} at={rng.below(4)}h size={rng.between(1, 3000)}kB due={due}h")
    file.add(" readers={["base", "mainland"][rng.below(2)]} every=2h times={rng.between(1, 4)}")
    if rng.chance(0.3) { file.add(" expires={due + rng.between(1, 3)}h") }
    file.add("\nstep only base={rng.between(1, 3)}h mainland={rng.between(1, 60)}m output=99kB")
  }

  file
}

// What the report should call a chain, and how long it should say that the readers waited.
fn fate(subject: Chain, reached: Minutes?, run_end: Minutes) -> (Text, Int?) {
  wait = (reached else run_end) - subject.collected
  if reached is not none {
    return (if wait > subject.due { "late" } else { "on time" }, wait)
  }

  if subject.expires is some(expires) and wait >= expires { return ("expired", none) }
  if wait >= subject.due { ("overdue", wait) } else { ("unfinished", none) }
}

test "wherever a run ends, each chain is counted once, by what had become of it" (seed: Int) {
  ended = simulation.run(parser.parse(random_file(seed)), 1)
  chains = ended.scenario.setup.chains
  fates = List.filled_by(chains.size, id => fate(chains[id], ended.publication(id)?.at, ended.now))
  printed = report.render(ended)
  results = rows_of(printed, "RESULTS")
  expect results.size == chains.size

  var by_line = List.filled(3, List<(Text, Int?)>())
  for id, subject in chains {
    expect results.any(row => row.starts_with("{subject.name} ") and row.contains(fates[id].0))
    by_line[subject.line_index].push(fates[id])
  }

  var kinds: List<Text> = ["on time", "late", "overdue", "expired", "unfinished"]
  if not fates.any(each => each.0 == "overdue") { kinds.retain(kind => kind != "overdue") }
  for index, its_own in by_line {
    counts = kinds.map(kind => "{its_own.count(each => each.0 == kind)}").join(" ")
    longest = its_own.filter_map(each => each.1).max().map(wait => show_length(wait)) else "-"
    name = ended.scenario.chain_lines[index].written.name
    expect rows_of(printed, "TOTALS")[index]
      .starts_with("{name} {its_own.size} {counts} {longest} ")
  }

  if chains.all(each => each.expires is none) { kinds.retain(kind => kind != "expired") }
  in_all = kinds.map(kind => "{fates.count(each => each.0 == kind)} {kind}").join(", ")
  expect printed.ends_with("\nThe run ended at {show_time(ended.now)}: {in_all}.\n")
}
