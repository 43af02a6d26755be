// A plain version of the forecast. It walks through the minutes, and writes down what each is
// booked for. It's for the random worlds, whose transfers end long before the horizon or never.
import ../chain { Site }
import ../scenario { Setup }
import ../units { Minutes }
import ./model

// A task on machines that have stopped takes `forever`.
pub type Task = compute(Site, minutes: Int) | send_to(Site, bytes: Int) | forever

pub data Agenda { start: Int, tasks: List<Task> }

pub fn Agenda.bytes(self) -> Int {
  @tasks.sum(task => if task is :send_to(_, bytes) { bytes } else { 0 })
}

data Slot { is_link: Bool, site: Site, minute: Int }

pub type Diary { setup: Setup, link_from: Int, booked: Map<Slot, Int> = Map() }

pub fn Diary.new(take setup: Setup, link_from: Int) -> Diary { Diary { setup, link_from } }

pub fn Diary.finish(self, agenda: Agenda) -> Minutes? { @walk(agenda).0 }

pub fn Diary.book(edit self, agenda: Agenda, until: Int? = none) {
  (_, taken) = @walk(agenda)
  for (slot, amount) in taken {
    if until is some(end) and slot.minute >= end { break }
    @booked.get_or_insert(slot, 0) += amount
  }
}

// When a frame has first crossed the link, from this minute on.
pub fn Diary.next_frame(self, from: Int) -> Int? {
  if @is_link_stopped() { return none }
  var minute = max(from, @link_from)
  while model.room_at(@setup, minute) == 0 { minute += 1 }
  minute + 1
}

fn Diary.is_link_stopped(self) -> Bool {
  @setup.timetable.windows.all(window => model.room_at(@setup, window.opens) == 0)
}

fn Diary.walk(self, agenda: Agenda) -> (Minutes?, List<(Slot, Int)>) {
  var minute: Minutes = agenda.start, taken = List<(Slot, Int)>()
  for task in agenda.tasks {
    (is_link, site, needed) = match task {
      :compute(site, minutes) => (false, site, minutes)
      :send_to(site, bytes) => (true, site, bytes)
      :forever => return (none, taken)
    }

    if is_link and needed > 0 and @is_link_stopped() { return (none, taken) }
    var left = needed
    while left > 0 {
      capacity = if is_link {
        if minute < @link_from { 0 } else { model.room_at(@setup, minute) }
      } else if site == :base {
        @setup.base_machines
      } else {
        @setup.mainland_machines
      }

      if capacity > 0 {
        slot = Slot { is_link, site, minute }
        wanted = if is_link { left } else { 1 }  // A step can only use one machine.
        amount = min(wanted, capacity - (@booked.get(slot) else 0))
        taken.push((slot, amount))
        left -= amount
      }

      minute += 1
    }
  }

  (minute, taken)
}
