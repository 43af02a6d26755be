// How well something works as time goes by, kept so that any minute is quick to look up.
import ./chain { full_speed }
import ./units { Minutes, Percent }

pub data Period { start: Minutes, length: Minutes }
pub data Dip { period: Period, level: Percent }

data Change { at: Int, level: Percent }
data Edge { at: Int, level: Percent, is_start: Bool }

// The changes are in order of time. Of several in one minute, the last counts.
pub type Timeline { changes: List<Change> }

pub spec fn Period.covers(self, minute: Int) -> Bool { @start <= minute < @start + @length }

// Where dips overlap, the worst one counts.
pub fn Timeline.new(dips: [Dip]) -> Timeline {
  claim every dip in dips, minute: Minutes {
    if dip.period.covers(minute) { result.level_at(minute) <= dip.level }
  }

  edges = edges_in_order(dips)
  var changes = List<Change>(), dips_by_level = [0; full_speed + 1]
  for done, edge in edges {
    invariant changes.size == done
    invariant every level: Percent { dips_by_level[level] == open_after(edges[..done], level) }
    invariant every i in 0..done { changes[i].at == edges[i].at }
    invariant every i in 0..done, level: Percent {
      if open_after(edges[..i + 1], level) > 0 { changes[i].level <= level }
    }

    dips_by_level[edge.level] += if edge.is_start { 1 } else { -1 }
    worst = dips_by_level.find_where(count => count > 0) else full_speed
    changes.push(Change { at: edge.at, level: worst })
  }

  timeline = Timeline { changes }
  prove every minute: Minutes, level: Percent {
    if open_at(edges, level, minute) > 0 { timeline.level_at(minute) <= level }
  } by {
    later_edges_add_nothing(
      edges,
      timeline.changes.partition_point(change => change.at <= minute),
      level,
      minute,
    )
  }

  timeline
}

fn edges_in_order(dips: [Dip]) -> List<Edge> {
  claim every i in 0..result.size, j in 0..i { result[j].at <= result[i].at }
  claim every level: Percent, minute: Minutes {
    open_at(result, level, minute)
      == dips.count(dip => dip.level == level and dip.period.covers(minute))
  }

  var edges = List<Edge>()
  for dip in dips {
    edges.push(Edge { at: dip.period.start, level: dip.level, is_start: true })
    edges.push(Edge { at: dip.period.start + dip.period.length, level: dip.level, is_start: false })
  }

  edges.sorted_by(each => each.at)
}

// How the edge changes the number of open dips of this level.
spec fn Edge.effect(self, level: Int) -> Int {
  if @level != level { 0 } else if @is_start { 1 } else { -1 }
}

spec fn open_after(edges: [Edge], level: Int) -> Int { edges.sum(edge => edge.effect(level)) }

spec fn open_at(edges: [Edge], level: Int, minute: Int) -> Int {
  edges.sum(edge => if edge.at <= minute { edge.effect(level) } else { 0 })
}

proof fn later_edges_add_nothing(edges: [Edge], past: Int, level: Int, minute: Int) {
  require 0 <= past <= edges.size
  require every i in 0..edges.size { (edges[i].at <= minute) == (i < past) }
  claim open_at(edges, level, minute) == open_after(edges[..past], level)

  if edges.size > 0 {
    later_edges_add_nothing(edges[..edges.size - 1], min(past, edges.size - 1), level, minute)
  }
}

pub fn Timeline.level_at(self, minute: Minutes) -> Percent {
  past = @changes.partition_point(change => change.at <= minute)
  if past == 0 { full_speed } else { @changes[past - 1].level }
}
