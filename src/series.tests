// Random files whose lines repeat, against the same files written out in full.
import random
import ./samples { report_for, rows_of }

// `rest` is the line's other keys, and its step.
data Line { name: Text, at: Int, repeat: Repeat?, rest: Text }

const weather = """
  run for=30h
  machines base=1 mainland=1
  window at=2h for=3h rate=2kB/s reserved=1kB/s
  outage at=3h for=20m
  noise lost=10% late=10% repeated=10%
  """

// Times are whole hours, so that deadlines often tie. The first line always repeats.
fn random_lines(seed: Int) -> List<Line> {
  var rng = random.new(seed), lines = List<Line>()
  for name in ["wind", "ice", "sky"] {
    due = rng.below(4)
    var rest =
      "size={rng.between(1, 3000)}kB readers={["base", "mainland"][rng.below(2)]} due={due}h"
    rest.add(["", " priority=high", " priority=normal", " priority=low"][rng.below(4)])
    if rng.chance(0.5) { rest.add(" expires={due + rng.between(1, 3)}h") }
    rest.add("\nstep only base={rng.between(1, 300)}m mainland={rng.between(1, 60)}m output=99kB\n")
    repeat = Repeat { interval: [60, 120, 900][rng.below(3)], times: rng.between(1, 4) }
    repeats = lines.is_empty() or rng.chance(0.7)
    lines.push(Line {
      name,
      at: 60 * rng.below(4),
      repeat: if repeats { repeat } else { none },
      rest,
    })
  }

  lines
}

fn report_of(lines: [Line]) -> Text {
  var file = "{weather}\n"
  for line in lines {
    file.add("chain {line.name} at={line.at}m ")
    if line.repeat is some(repeat) { file.add("every={repeat.interval}m times={repeat.times} ") }
    file.add(line.rest)
  }

  report_for(file)
}

fn written_out(line: Line) -> List<Line> {
  repeat = line.repeat else return [line]
  var lines = List<Line>(), at = line.at
  for number in 1..=repeat.times {
    lines.push(Line { name: "{line.name}/{number}", at, repeat: none, rest: line.rest })
    at += repeat.interval
  }

  lines
}

test "a repeating line gives the same report as its chains written out, but for TOTALS" (
  seed: Int,
) {
  lines = random_lines(seed)
  printed = report_of(lines)
  expect printed.split_text("\n\n").filter(part => not part.starts_with("TOTALS")).join("\n\n")
    == report_of(lines.flat_map(line => written_out(line)))
}

test "TOTALS counts each line's rows in RESULTS, in the file's order" (seed: Int) {
  lines = random_lines(seed)
  printed = report_of(lines)
  totals = rows_of(printed, "TOTALS")
  expect totals.size == lines.size
  verdicts = ["on time", "late by", "overdue", "expired", "unfinished"].filter(
    verdict => verdict != "overdue" or printed.contains(verdict)
  )
  for index, line in lines {
    results = rows_of(printed, "RESULTS").filter(row => row.starts_with(line.name))
    counts = verdicts.map(verdict => results.count(row => row.contains(verdict)))
    expect counts.sum() == (line.repeat?.times else 1)
    expect totals[index].starts_with(
      "{line.name} {counts.sum()} {counts.map(count => "{count}").join(" ")} "
    )
  }
}
