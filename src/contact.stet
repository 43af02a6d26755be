// A node's belief about the link. Nobody tells it of an outage, so it goes by the silence.
import ./timetable { Pass }
import ./units { Minutes, horizon }

// The minutes of silence after which a window counts as lost.
const patience = 5

type State = waiting | talking | lost

pub type Contact { pass: Pass? = none, state: State = :waiting, quiet_since: Minutes = 0 }

pub type Change = lost(Pass) | closed

pub fn Contact.new() -> Contact { Contact {} }

pub fn Contact.is_lost(self) -> Bool { @state == :lost }

// Notes that a frame arrived, and returns whether that makes or restores contact.
pub fn Contact.hear(edit self, now: Minutes) -> Bool {
  if @pass is none { return false }
  @quiet_since = now
  replace(edit @state, :talking) != :talking
}

// Called every minute, after that minute's frames have arrived.
pub fn Contact.advance(edit self, now: Minutes, scheduled: Pass?) -> Change? {
  var change: Change? = none
  if @pass is some(pass) {
    if not @is_lost() and now - @quiet_since >= min(patience, pass.length()) {
      @state = :lost
      change = :lost(pass)
    } else if scheduled != pass {
      change = :closed
    }
  }

  if scheduled != @pass { self = Contact { pass: scheduled, quiet_since: now } }
  change
}

// The first minute that's worth planning to send in.
pub fn Contact.usable_from(self, now: Minutes) -> Minutes {
  if @is_lost() and @pass is some(pass) { min(pass.closes, horizon) } else { now }
}
