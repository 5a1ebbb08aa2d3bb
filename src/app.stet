// The state of the interface, and the actions that use files.
import time { Date }
import ./archive { Archive, SavedQuote }
import ./calendar { Calendar }
import ./contract { Contract }
import ./entry { StayEntry, TravelerEntry }
import ./export
import ./form { Form }
import ./party { Position }
import ./pricer { Pricer }
import ./prices { Inquiry }
import ./quote { Quote }
import ./report { Report }
import ./saved_report
import ./stay { Stay }
import ./storage { Storage, WatchedFile }

pub table Page | key: Char | title: Str {
  form         | '1'       | "Form"
  nights       | '2'       | "Nights"
  saved        | '3'       | "Saved"
  contract     | '4'       | "Contract"
  calendar     | '5'       | "Calendar"
}

// A message that lasts until the next key.
pub type Notice = done(Text) | failed(Text)

pub type Dialog = traveler(TravelerEntry) | stay(StayEntry) | wishes(Position) | delete(SavedQuote)

pub fn Dialog.title(self) -> Text {
  match self {
    :traveler(entry) => if entry.position is none { "New traveler" } else { "Traveler" }
    :stay(_) => "Travel dates"
    :wishes(_) => "Who shares a room"
    :delete(saved) => "Delete quote {saved.number} for good?"
  }
}

// Saved's report on this quote, under this contract.
pub data CachedReport { saved: Quote, terms: Contract, report: Report }

pub data App {
  storage: Storage,
  form: Form,
  // The file that the form's contract was loaded from, and whether it differed at the last key.
  watched_file: WatchedFile?,
  is_contract_outdated: Bool = false,
  // Shared, since the App is copied at every key.
  archive: Frozen<Archive>,
  page: Page = :form,
  traveler_row: Size = 0,
  wish_row: Size = 0,
  saved_row: Size = 0,
  saved_report_cache: CachedReport? = none,
  // The Calendar's row goes by a date, since its rows come and go.
  chosen_arrival: Date? = none,
  // The quote whose contract the Calendar is comparing with the open one.
  compared: Frozen<SavedQuote>? = none,
  dialog: Dialog? = none,
  notice: Notice? = none,
}

pub fn App.open(storage: Storage) -> App {
  (terms, watched_file) = storage.read_contract()
  App { storage, form: Form.blank(terms), watched_file, archive: Frozen.of(storage.read_archive()) }
}

pub fn App.check_contract_file(edit self) {
  @is_contract_outdated = @watched_file is some(file) and file.has_changed()
}

pub fn App.reload_contract(edit self) {
  if @storage.contract_file is none {
    @notice = :failed("This is the built-in sample. To change it, start with a contract file.")
    return
  }

  (terms, watched_file) = @storage.read_contract() catch e {
    @notice = :failed("Still using the earlier contract. {e.message}")
    return
  }

  @notice = :done(
    if terms == @form.terms { "The contract is unchanged." } else { "Loaded the changed contract." }
  )
  @form.set_terms(terms)
  @watched_file = watched_file
  @is_contract_outdated = false
}

// Another run may have deleted the quote that's being compared, or given its number to another.
fn App.set_archive(edit self, take changed: Archive) {
  if @compared is some(saved) and not changed.quotes.has(saved.value) { @compared = none }
  @archive = Frozen.of(changed)
}

pub fn App.save_quote(edit self, now: Moment) {
  :quoted(quoted) = @form.outcome else {
    @notice = :failed("There's no quote to save.")
    return
  }

  (changed, _) = @storage.change_archive((edit saved) => saved.add(quoted, now)) catch e {
    @notice = :failed("Couldn't save the quote. {e.message}")
    return
  }

  @notice = :done("Saved as quote {changed.quotes[changed.quotes.size - 1].number}.")
  @saved_row = 0
  @set_archive(changed)
}

pub fn App.delete_quote(edit self, unwanted: SavedQuote) {
  (changed, was_there) = @storage.change_archive((edit saved) => saved.delete(unwanted)) catch e {
    @notice = :failed("Couldn't delete the quote. {e.message}")
    return
  }

  @notice = if was_there {
    :done("Deleted quote {unwanted.number}.")
  } else {
    :failed("Quote {unwanted.number} has been changed or removed, so nothing was deleted.")
  }

  @set_archive(changed)
}

// Writing a report runs a search, so it's kept while it's being scrolled.
pub fn App.saved_report_for(edit self, saved: Quote) -> Report {
  if @saved_report_cache is some(last) and last.saved == saved and last.terms == @form.terms {
    return last.report
  }

  report = saved_report.write(saved, @form.terms)
  @saved_report_cache = CachedReport { saved, terms: @form.terms, report }
  report
}

pub fn App.fill_form_from(edit self, saved: Quote) {
  @form = Form(@form.terms, saved.party, saved.stay)
  @page = :form
  @notice = :done("These are the saved party and dates, at today's prices.")
}

pub fn App.compare_on_calendar(edit self, saved: SavedQuote) {
  @form = Form(@form.terms, saved.quote.party, saved.quote.stay)
  @compared = Frozen.of(saved)
  @chosen_arrival = none
  @page = :calendar
}

fn App.inquiry_under(self, terms: Contract) -> Frozen<Inquiry> {
  Frozen.of(Inquiry { terms, party: @form.party, nights: @form.stay.nights() })
}

// For Now, and then for Was if it's comparing.
fn App.inquiries(self) -> List<Frozen<Inquiry>> {
  now = @inquiry_under(@form.terms)
  if @compared is some(saved) { [now, @inquiry_under(saved.quote.terms)] } else { [now] }
}

// The form's calendar, as far as it's been priced. Asking for it is what starts the pricing.
pub fn App.calendar(self) -> Calendar {
  span = calendar.span_for(@form.party, @form.terms, @compared?.quote.terms)
  lists = Pricer.ask(@inquiries())
  Calendar(span, lists[0], lists.get(1))
}

pub fn App.stop_outdated_pricing(self) { Pricer.stop_all_but(@inquiries()) }

pub fn App.open_form_at(edit self, arrival: Date) {
  moved = Stay.starting(arrival, @form.stay.nights()) else {
    @notice = :failed("The form can't take a stay that ends after 9999-12-31.")
    return
  }

  @form.set_stay(moved)
  @page = :form
}

pub fn App.export_calendar(edit self) {
  shown = @calendar() catch _ {
    @notice = :failed("Can't export the calendar, since it has no rows.")
    return
  }

  if not shown.is_finished() {
    @notice = :failed("Can't export the calendar until it's finished.")
    return
  }

  @storage.write_export(export.to_csv(shown)) catch e {
    @notice = :failed("Couldn't export the calendar. {e.message}")
    return
  }

  @notice = :done("Exported the calendar to {@storage.export_file.display()}.")
}
