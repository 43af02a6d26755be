// What a run's user reads: the decisions, where each step ran, the link's usage and the results.
import unicode { Align }
import ./chain { Chain, ChainId, Site }
import ./fate { Fate, Tally, Verdict }
import ./planner { Choice }
import ./simulation { Simulation }
import ./timetable { Pass }
import ./units { Minutes, show_bytes, show_length, show_rate, show_time }

type Row = List<Text>

pub fn render(run: Simulation) -> Text {
  chains = run.scenario.setup.chains
  fates = List.filled_by(chains.size, id => Fate(chains[id], run.publication(id)?.at, run.now))
  var overall = Tally()
  for each in fates { overall.add(each) }

  var parts: List<Text> = [plans(run), steps(run), link(run), results(chains, fates)]
  if run.scenario.chain_lines.any(line => line.repeat is not none) {
    parts.push(totals(run, fates, overall))
  }

  parts.push(summary(run, overall))
  parts.join("\n")
}

fn section(title: Str, take heading: Row, take rows: List<Row>, alignments: [Align] = []) -> Text {
  if rows.is_empty() { return "{title}\nnone\n" }
  rows.insert(0, heading)
  "{title}\n{unicode.format_table(rows, alignments)}"
}

// A section whose columns are aligned to the right, after the first.
fn figures(title: Str, heading: Row, take rows: List<Row>) -> Text {
  section(title, heading, rows, [Align.left] + List.filled(heading.size - 1, Align.right))
}

fn plans(run: Simulation) -> Text {
  var rows = List<Row>()
  for logged in run.base.decisions {
    decision = logged.decision
    subject = run.scenario.setup.chains[decision.chain]
    var row: Row = [
      show_time(logged.at),
      subject.name,
      describe(subject, decision.chosen),
      show_finish(decision.chosen),
    ]
    if decision.dropped is some(dropped) { row.append([show_finish(dropped), logged.reason.text]) }
    rows.push(row)
  }

  section("PLANS", ["time", "chain", "plan", "estimate", "old plan's", "reviewed because"], rows)
}

fn describe(subject: Chain, choice: Choice) -> Text {
  if choice.split == 0 { return "ship raw data" }
  if choice.split == subject.last_stage() { return "all at base" }
  "ship after {subject.steps[choice.split - 1].name}"
}

fn show_finish(choice: Choice) -> Text {
  if choice.finish is some(minute) { show_time(minute) } else { "never" }
}

// The order of STEPS and RESULTS, which takes no notice of priority.
fn ids_by_deadline(chains: [Chain]) -> List<ChainId> {
  ids: List<ChainId> = List.filled_by(chains.size, id => id)
  ids.sorted_by(id => (chains[id].deadline(), chains[id].line_index))
}

fn steps(run: Simulation) -> Text {
  var rows = List<Row>()
  for id in ids_by_deadline(run.scenario.setup.chains) {
    subject = run.scenario.setup.chains[id]
    split = published_split(run, id)
    for index, step in subject.steps {
      var row: Row = [subject.name, step.name]
      times = Site.all.map(site => finished_at(run, site, id, index))
      for time in times { row.push(time.map(minute => show_time(minute)) else "-") }
      if split is some(stage) {
        used: Site = if index < stage { :base } else { :mainland }
        is_doubled = times.all(time => time is not none)
        row.push(if is_doubled { "{used.name} (the other was discarded)" } else { used.name })
      }

      rows.push(row)
    }
  }

  section("STEPS", ["chain", "step", "done at base", "done on mainland", "copy used"], rows)
}

fn finished_at(run: Simulation, site: Site, id: ChainId, step: Int) -> Minutes? {
  finished = try run.node_at(site).finished_steps.get(id)
  finished.first_where(each => each.step == step)?.at
}

// How many of the steps behind the published result ran at the base. That needn't be the last
// plan's split, since the mainland carries on with whatever it has been sent.
fn published_split(run: Simulation, id: ChainId) -> Int? {
  publication = try run.publication(id)
  var split: Int = run.scenario.setup.chains[id].last_stage()
  if publication.computed_at == :mainland {
    while split > 0 and finished_at(run, :mainland, id, split - 1) is not none { split -= 1 }
  }

  split
}

fn link(run: Simulation) -> Text {
  var rows = List<Row>()
  for usage in run.link.usage {
    window = usage.pass.window
    peak = max(usage.north.busiest_minute, usage.south.busiest_minute).ceil_div(60)
    rows.push([
      show_time(usage.pass.opens),
      show_length(usage.pass.length()),
      show_rate(window.rate),
      show_rate(window.reserved),
      show_rate(peak),
      show_bytes(usage.north.sent),
      show_bytes(usage.south.sent),
      show_bytes(usage.north.lost + usage.south.lost),
      show_length(minutes_down(run, usage.pass)),
    ])
  }

  heading: Row = [
    "window", "length", "rate", "reserved", "our peak", "north", "south", "lost", "outage",
  ]
  figures("LINK", heading, rows)
}

fn minutes_down(run: Simulation, pass: Pass) -> Int {
  var count = 0
  for minute in pass.opens..min(pass.closes, run.now) {
    if run.link.is_down(minute) { count += 1 }
  }

  count
}

fn results(chains: [Chain], fates: [Fate]) -> Text {
  var rows = List<Row>()
  for id in ids_by_deadline(chains) {
    subject = chains[id]
    rows.push([
      subject.name,
      subject.readers.name,
      show_time(subject.collected),
      show_time(subject.deadline()),
      fates[id].reached.map(minute => show_time(minute)) else "-",
      show_verdict(subject, fates[id]),
    ])
  }

  section("RESULTS", ["chain", "readers", "collected", "deadline", "reached readers"], rows)
}

fn show_verdict(subject: Chain, its_fate: Fate) -> Text {
  match (its_fate.verdict, its_fate.reached) {
    (:late, some(minute)) => "late by {show_length(minute - subject.deadline())}"
    (other, _) => other.text
  }
}

// What became of one line's chains.
data LineTotal { fates: Tally = Tally(), sent: Int = 0 }

fn totals_by_line(run: Simulation, fates: [Fate]) -> List<LineTotal> {
  var by_line = List.filled(run.scenario.chain_lines.size, LineTotal {})
  for id, subject in run.scenario.setup.chains {
    edit line = by_line[subject.line_index]
    line.fates.add(fates[id])
    if run.link.data_sent.get(id) is some(bytes) { line.sent += bytes }
  }

  by_line
}

fn totals(run: Simulation, fates: [Fate], overall: Tally) -> Text {
  verdicts = counted_verdicts(overall, shows_expired: true)
  var rows = List<Row>()
  for index, line in totals_by_line(run, fates) {
    var row: Row = [run.scenario.chain_lines[index].written.name, "{line.fates.total()}"]
    for verdict in verdicts { row.push("{line.fates.count(verdict)}") }
    row.push(line.fates.longest_wait.map(minutes => show_length(minutes)) else "-")
    row.push(show_bytes(line.sent))
    rows.push(row)
  }

  var heading: Row = ["chain", "datasets"]
  for verdict in verdicts { heading.push(verdict.text) }
  heading.append(["longest wait", "sent"])
  figures("TOTALS", heading, rows)
}

fn summary(run: Simulation, overall: Tally) -> Text {
  can_expire = run.scenario.setup.chains.any(each => each.expires is not none)
  counts = counted_verdicts(overall, shows_expired: can_expire)
    .map(verdict => "{overall.count(verdict)} {verdict.text}")
  "The run ended at {show_time(run.now)}: {counts.join(", ")}.\n"
}

// The verdicts to print a count for, even if it's 0.
fn counted_verdicts(overall: Tally, shows_expired: Bool) -> List<Verdict> {
  Verdict.all.filter(verdict => match verdict {
    :overdue => overall.count(:overdue) > 0
    :expired => shows_expired
    :on_time | :late | :unfinished => true
  })
}
