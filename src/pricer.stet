// Fills in price lists on other threads, since one arrival can take longer than a key should wait.
import cores
import tasks
import time { Date }
import ./prices { Day, Inquiry, PriceList }

pub const progress_made = tasks.Notify.new()
const wanted_changed = tasks.Notify.new()

// Enough for both sides of a comparison to outlast it.
const lists_kept = 2

// The lists that were asked for last come first. One that's no longer wanted isn't worked on.
pub type Workbench { lists: List<PriceList> = [], wanted: List<Frozen<Inquiry>> = [] }

pub shared port Pricer = Workbench { ask, stop_all_but, next_job, deliver }

default Pricer = Workbench.new()

pub fn Workbench.new() -> Workbench { Workbench {} }

// Returns a list for each, as far as it has got. These are the ones that are worked on from now.
fn Workbench.ask(edit self, inquiries: [Frozen<Inquiry>]) -> List<PriceList> {
  asked = inquiries.map(
    inquiry => @lists.first_where(list => list.inquiry == inquiry) else PriceList(inquiry)
  )
  if @wanted != inquiries {
    others = @lists.filter(list => not inquiries.has(list.inquiry))
    @lists = asked + others.first_items(max(lists_kept - asked.size, 0))
    @wanted = copy inquiries
    wanted_changed.wake_all()
  }

  asked
}

fn Workbench.stop_all_but(edit self, inquiries: [Frozen<Inquiry>]) {
  before = @wanted.size
  @wanted.retain(inquiry => inquiries.has(inquiry))
  if @wanted.size < before { wanted_changed.wake_all() }
}

pub data Job { inquiry: Frozen<Inquiry>, from: Date }

// The list that's furthest behind goes next, since an arrival isn't done until each list has it.
fn Workbench.next_job(self) -> Job? {
  jobs = @lists
    .filter(list => @wanted.has(list.inquiry))
    .filter_map(list => Job { inquiry: list.inquiry, from: try list.next_arrival() })
  jobs.min_by(job => job.from)
}

fn Workbench.deliver(edit self, day: Day) {
  for edit list in @lists { list.add(day) }
  progress_made.wake_all()
}

// Prices one arrival on each core. If it's canceled, it drops those that aren't done.
fn Job.run(self) {
  left = @from.through(@inquiry.terms.latest_night())
  days = tasks.map(
    left.first_items(cores.count()),
    arrival => cores.compute(() => Day(@inquiry, arrival)),
  )
  for done in days {
    if done is some(day) { Pricer.deliver(day) }
  }
}

// Prices whatever is wanted, until it's canceled.
pub fn work() {
  while not tasks.is_canceled()
      and wanted_changed.wait_for_item(() => Pricer.next_job()) is :ok(job) {
    tasks.cancel_on_wake(wanted_changed, () => job.run())
  }
}
