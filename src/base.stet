// The base is a node that also plans, since it holds every dataset and all that has been made from
// them there. This module says when it reviews its plans, and planner.stet says how.
import ./chain { ChainId, full_speed }
import ./forecast { Forecast, Outlook }
import ./frame { Frame }
import ./link_room { LinkRoom }
import ./node { Node }
import ./planner { Decision }
import ./scenario { Setup }
import ./timetable { Window }
import ./units { Minutes, Percent }

// Why the base reviews its plans. If several apply at once, it reports the first. An expiry isn't
// a reason, since the estimates foresaw it.
pub table Reason | text: Str {
  window_lost    | "the window was lost"
  base_speed     | "the base changed speed"
  mainland_speed | "the mainland changed speed"
  link_speed     | "the link changed speed"
  new_dataset    | "a dataset was collected"
  contact_made   | "contact was made"
  data_lost      | "data was lost on the link"
  window_closed  | "the window closed"
  chain_finished | "another chain finished"
  result_coming  | "a result was coming south"
  late_news      | "news came late"
}

pub data LoggedDecision { at: Minutes, reason: Reason, decision: Decision }

// Its caller drives it each minute as it would a Node.
pub type Base {
  pub readonly node: Node,
  link_speed: Percent = full_speed,
  link_rooms: Map<Percent, Frozen<LinkRoom>> = Map(),  // at each of the link's speeds so far
  closed_count: Int = 0,                               // the node's, as the latest minute began
  review_reason: Reason? = none,
  pub readonly decisions: List<LoggedDecision> = [],
}
  // Planning never takes back what the node has published.
  claim every method { @node.ledger.entries.starts_with(old @node.ledger.entries) }

pub fn Base.new(setup: Setup) -> Base { Base { node: Node(:base, setup) } }

pub fn Base.collect(edit self, id: ChainId) {
  @node.collect(id)
  @ask_for_review(:new_dataset)
}

pub fn Base.receive(edit self, now: Minutes, take frame: Frame) {
  heard = @node.receive(now, frame)
  if heard.has_made_contact { @ask_for_review(:contact_made) }
  if heard.has_new_speed { @ask_for_review(:mainland_speed) }
  if heard.has_lost_data { @ask_for_review(:data_lost) }

  // After either of these, the mainland may not be where the estimates had it.
  if heard.is_out_of_turn or heard.has_found_data { @ask_for_review(:late_news) }

  // A piece of a result may be lost, late or sent twice, so any frame can move its estimate.
  if @node.workload.jobs().any(each => each.is_awaiting_result()) {
    @ask_for_review(:result_coming)
  }
}

// The speeds are what the base measures its own machines and the link to be doing.
pub fn Base.begin_minute(edit self, now: Minutes, speed: Percent, link_speed: Percent) {
  if speed != @node.speed { @ask_for_review(:base_speed) }
  if replace(edit @link_speed, link_speed) != link_speed { @ask_for_review(:link_speed) }
  closed_count = @node.workload.closed_count
  if replace(edit @closed_count, closed_count) != closed_count { @ask_for_review(:chain_finished) }

  match @node.begin_minute(now, speed) {
    some(:lost(_)) => @ask_for_review(:window_lost)
    some(:closed) => @ask_for_review(:window_closed)
    none => {}
  }

  if @review_reason.take() is some(reason) { @review(now, reason) }
}

pub fn Base.transmit(edit self, now: Minutes, window: Window) -> Frame? {
  proved require @node.jobs_last_until(now + 1)

  @node.transmit(now, window)
}

pub fn Base.work(edit self, until: Minutes) {
  proved require @node.jobs_last_until(until)

  @node.work(until)
}

fn Base.ask_for_review(edit self, reason: Reason) {
  has_weightier = @review_reason is some(other) and Int(other) < Int(reason)
  if not has_weightier { @review_reason = reason }
}

fn Base.review(edit self, now: Minutes, reason: Reason) {
  outlook = Outlook {
    base_speed: @node.speed,
    mainland_speed: @node.peer_speed(),
    link: @link_rooms.get_or_insert_by(
      @link_speed,
      () => Frozen.of(LinkRoom(@node.setup.timetable, @link_speed)),
    ),
    link_from: @node.contact.usable_from(now),
  }

  for decision in @node.replan(Forecast(@node.setup, outlook), now) {
    @decisions.push(LoggedDecision { at: now, reason, decision })
  }
}
