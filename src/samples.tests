// Values that several modules' tests start from, and ways to read what a run did.
import ./chain { Chain, Site, Stage, Step }
import ./frame { Progress }
import ./job { Job }
import ./parser
import ./plan { Estimate, Plan }
import ./planner { Decision }
import ./report
import ./simulation { Simulation }

pub fn two_steps(readers: Site) -> Chain {
  steps: List<Step> = [
    Step { name: "reduce", base_time: 2, mainland_time: 1, output: 6000 },
    Step { name: "fit", base_time: 200, mainland_time: 3, output: 100 },
  ]
  Chain { name: "radar", collected: 0, size: 20_000, readers, due: 600, steps }
}

pub fn job_at_base(readers: Site, split: Stage) -> Job {
  var estimates = List.filled(3, Estimate { finish: none, link_bytes: 0 })
  estimates[split].finish = 0
  Job {
    id: 0,
    chain: two_steps(readers),
    site: :base,
    progress: Progress { stage: 0 },
    plan: Plan(estimates),
  }
}

pub fn decisions_in(run: Simulation) -> List<Decision> {
  run.base.decisions.map(logged => logged.decision)
}

pub fn report_for(scenario: Str) -> Text {
  report.render(simulation.run(parser.parse(scenario), 1)).trim_end()
}

// A section's rows, with one space between words.
pub fn rows_of(printed: Str, title: Str) -> List<Text> {
  found = printed.split_text("\n\n").first_where(part => part.starts_with(title))
    else panic("no such section")
  found.lines()[2..].map(row => row.words().list().join(" "))
}
