// How well something works as time goes by, kept so that any minute is quick to look up.
import ./chain { full_speed }
import ./units { Minutes, Percent }

pub data Period { start: Minutes, length: Minutes }
pub data Dip { period: Period, level: Percent }

data Change { at: Int, level: Percent }
data Edge { at: Int, level: Percent, is_start: Bool }

// The changes are in order of time. Of several in one minute, the last counts.
pub type Timeline { changes: List<Change> }

// Where dips overlap, the worst one counts.
pub fn Timeline.new(dips: [Dip]) -> Timeline {
  var edges = List<Edge>()
  for dip in dips {
    edges.push(Edge { at: dip.period.start, level: dip.level, is_start: true })
    edges.push(Edge { at: dip.period.start + dip.period.length, level: dip.level, is_start: false })
  }

  var changes = List<Change>(), dips_by_level = [0; full_speed + 1]
  for edge in edges.sorted_by(each => each.at) {
    dips_by_level[edge.level] += if edge.is_start { 1 } else { -1 }
    worst = dips_by_level.find_where(count => count > 0) else full_speed
    changes.push(Change { at: edge.at, level: worst })
  }

  Timeline { changes }
}

pub fn Timeline.level_at(self, minute: Minutes) -> Percent {
  past = @changes.partition_point(change => change.at <= minute)
  if past == 0 { full_speed } else { @changes[past - 1].level }
}
