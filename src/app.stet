// The state of the interface, and what the grower can do to it.
import io
import time { Date }
import ./calendar { Week }
import ./changes { Change, Outcome }
import ./cursors
import ./forms { Form }
import ./jobs
import ./notice { Notice, Refusal }
import ./past_sowings
import ./plan { Plan }
import ./remedies { Remedy }
import ./sheet { BenchWeek, Sheet }
import ./storage

pub table Screen | title: Str | key: Char {
  crops          | "Crops"    | 'c'
  orders         | "Orders"   | 'o'
  sowing         | "Sowing"   | 's'
  benches        | "Benches"  | 'b'
  jobs           | "Jobs"     | 'j'
}

// The remedies for one week, and the sheet that the selected one would give.
pub data RemedyList {
  row: BenchWeek,
  items: Frozen<List<Remedy>>,
  selected: Size,
  outcome: Frozen<Sheet>,
}

pub type App {
  // Only this module can change these two, so a screen has to go through `change`.
  pub readonly path: Path,
  pub readonly sheet: Frozen<Sheet>,
  pub today: Date,
  pub screen: Screen,
  // The selected crop, and the selected one of its stages.
  pub crop: Size = 0,
  pub stage: Size? = none,
  // The selected week in the grid of orders, and the first one that's in view.
  pub sale_week: Week,
  pub first_sale_week: Week,
  // The selected rows of the sheet's batches and weeks.
  pub batch_row: Size = 0,
  pub week_row: Size = 0,
  pub notice: Notice? = none,
  pub form: Form? = none,
  // It's for the sheet that's shown, so any change closes it.
  pub readonly remedy_list: RemedyList? = none,
  // The plans that undo goes back to, with the latest last.
  history: List<Frozen<Plan>> = [],
}
  // The remedies that are listed make room in the sheet that's shown.
  claim if @remedy_list is some(list) {
    every remedy in list.items.value { remedies.makes_room(remedy, @sheet.value, list.row.week) }
  }
  // The plan that's shown changes only to one that was just saved or read from the file.
  claim every method except [show_sheet] {
    identical(@sheet.plan, old @sheet.plan)
      or (any storage.save(path, _, saved) returned _ {
        path == @path and identical(@sheet.plan, saved)
      })
      or (any storage.read_plan(path) returned some(loaded) {
        path == @path and identical(@sheet.plan, loaded)
      })
  }

pub fn App.new(path: Path, take sheet: Sheet, today: Date) -> App {
  screen: Screen = if sheet.weeks.is_empty() { :crops } else { :benches }
  sale_week = cursors.opening_sale_week(sheet, today)
  week_row = cursors.week_row_near(sheet, today)
  App {
    path,
    sheet: Frozen.of(sheet),
    today,
    screen,
    sale_week,
    first_sale_week: sale_week,
    week_row,
  }
}

pub fn App.is_this_week(self, week: Week) -> Bool { calendar.week_of(@today) == week }

pub fn App.is_past(self, week: Week) -> Bool { calendar.has_passed(week, @today) }

// A form that's refused stays open, to be corrected.
pub fn App.submit_form(edit self) {
  form = @form else return
  if not @change(:form(form)) { return }

  @form = none
  match form {
    :crop(fields) => (@crop, @stage) = (fields.index else @sheet.plan.crops.size - 1, none)
    :stage(fields) => @stage = fields.position
    :greenhouse(_) | :order(_) => {}
  }
}

pub fn App.list_remedies(edit self, row: BenchWeek) {
  items = remedies.for_week(@sheet, row.week, @today)
  if items.is_empty() {
    @remedy_list = none
    @notice = if @sheet.shortfall(row) > 0 {
      :refused("No single change helps this week.")
    } else {
      :done("This week isn't short of space.")
    }

    return
  }

  outcome = sheet_after(items[0], @sheet.plan)
  @remedy_list = RemedyList { row, items: Frozen.of(items), selected: 0, outcome }
}

pub fn App.select_remedy(edit self, index: Size) {
  edit list = @remedy_list else return
  if index == list.selected { return }
  list.selected = index
  list.outcome = sheet_after(list.items[index], @sheet.plan)
}

fn sheet_after(remedy: Remedy, take plan: Plan) -> Frozen<Sheet> {
  remedy.apply(edit plan)
  Frozen.of(Sheet.new(plan) catch _ { panic("a remedy's batch has been planned") })
}

pub fn App.close_remedies(edit self) { @remedy_list = none }

pub fn App.take_remedy(edit self) {
  // What's saved is the selected remedy and nothing else, and only if its sowing hasn't passed.
  claim before storage.save(_, _, saved) {
    (old @remedy_list) is some(list)
      and list.items.value.get(list.selected) is some(remedy)
      and remedies.is_applied(remedy, old @sheet.plan, saved)
      and not calendar.has_passed(remedy.first_week(), old @today)
  }

  list = copy (@remedy_list else return)
  remedy = list.items[list.selected]

  // The list may have been left open since last week.
  if @is_past(remedy.first_week()) {
    @list_remedies(list.row)
    @notice = :refused("Not changed: that sowing week has now passed.")
    return
  }

  _ = @change(:remedy(remedy))
  @week_row = @sheet.weeks.find_min_by(row => (row.week - list.row.week).abs()) else 0
}

// Makes the change and says how it went. Returns false if it's refused.
pub fn App.change(edit self, change: Change) -> Bool {
  // Whatever is accepted has just been saved, and is shown.
  claim if result {
    any storage.save(path, _, saved) returned _ { path == @path and identical(@sheet.plan, saved) }
  }

  claim before storage.save(_, _, saved) {
    changes.keeps_promise(change, old @sheet.plan, saved, old @today)
  }

  // An accepted change to a past sowing of unsold plants is never silent.
  claim if result
      and change.warns()
      and past_sowings.are_rewritten(old @sheet.value, @sheet.value, @today) {
    @notice is some(:warned(_))
  }

  before = copy @sheet
  var after = copy @sheet.plan
  outcome = {
    message = change.apply(edit after, @today)
    @replace_plan(after)
    Outcome.saved(message)
  } catch refusal {
    :refused(refusal.message)
  }

  // Even a save that failed may have reached the file.
  is_shown = @sheet.plan == after
  if is_shown and after != before.plan { @history.push(Frozen.of(before.plan)) }

  warning = if is_shown and change.warns() {
    past_sowings.warning(before, @sheet, @today)
  } else {
    none
  }

  if outcome.notice(warning) is some(notice) { @notice = notice }
  outcome is :saved(_)
}

pub fn App.undo(edit self) {
  earlier = @history.last() else {
    @notice = :refused("There's nothing to undo.")
    return
  }

  @notice = {
    @replace_plan(copy earlier.value)
    Notice.done("Undid the last change.")
  } catch refusal {
    :refused(refusal.message)
  }

  if @sheet.plan == earlier.value { _ = @history.pop() }
}

// Every change comes through here, and is saved before it's shown. A save can fail after it has
// reached the file, so `plan` may be shown even if this fails.
fn App.replace_plan(edit self, plan: Plan) {
  claim before storage.save(path, shown, saved) {
    path == old @path and identical(shown, old @sheet.plan) and identical(saved, plan)
  }

  claim if succeeds { storage.save returned _ and identical(@sheet.plan, plan) }

  sheet = Sheet.new(plan) catch e { fail Refusal { message: "{e}." } }
  storage.save(@path, @sheet.plan, plan) catch e {
    is_reloaded = @reload(own_plan: plan) catch _ { false }  // There's already a failure to report.
    fail Refusal { message: "Not saved: {e}.{if is_reloaded { " {now_shown}" } else { "" }}" }
  }

  @show_sheet(sheet)
}

const now_shown = "The plan now shown is the one in the file."

// Shows what something else has saved. It waits while a form is open, so as not to lose what's been
// typed.
pub fn App.follow_file(edit self) {
  if @form is not none { return }
  is_reloaded = @reload() catch e {
    if @notice is not some(:refused(_)) { @notice = :refused("Can't read the plan's file: {e}") }
    return
  }

  if is_reloaded {
    @notice = :done("The file was changed by something else. {now_shown}")
  }
}

// Returns true if the file holds another plan, which is now shown. `own_plan` is one that this copy
// has just tried to save.
fn App.reload(edit self, own_plan: Plan? = none) -> Bool {
  saved = storage.read_plan(@path) else return false
  if saved == @sheet.plan { return false }
  @show_sheet(Sheet.new(saved))

  // A form or an undo would be about a plan that's gone.
  @form = none
  if saved != own_plan { @history.clear() }
  true
}

fn App.show_sheet(edit self, take sheet: Sheet) {
  @week_row = cursors.week_row_after(@week_row, @sheet, sheet, @today)
  if @screen is :sowing {
    @batch_row = cursors.batch_row_after(@batch_row, @sheet, sheet)
  }

  @remedy_list = none
  @sheet = Frozen.of(sheet)
}

pub fn App.print_week(edit self, row: BenchWeek) {
  @print("jobs-{calendar.monday(row.week)}.txt", jobs.page(@sheet, row))
}

pub fn App.print_season(edit self) { @print("jobs-all.txt", jobs.all_pages(@sheet)) }

fn App.print(edit self, name: Str, text: Str) {
  claim never uses files except [files.read, io.save]
  claim before io.save(written, _, _) { last io.is_same_file(written, old @path) returned false }

  // The plan that's shown was found in the file just now, unless there's no file.
  claim before io.save(_, _, _) {
    last storage.read_plan(old @path) returned found and (found is none or found == old @sheet.plan)
  }

  file: Path = "./{name}"
  @notice = {
    @check_printout(file, name)
    io.save(file, text)
    Notice.done("Printed to {name}.")
  } catch e {
    reason = match e {
      Refusal(refusal) => refusal.message
      io.Error(error) => "{error}"
    }

    :refused("Not printed: {reason}")
  }
}

// Refuses a printout that would replace the plan, or be of a plan that's no longer in the file.
fn App.check_printout(edit self, file: Path, name: Str) {
  if io.is_same_file(file, @path) { fail Refusal { message: "the plan itself is in {name}." } }
  is_reloaded = @reload() catch e { fail Refusal { message: "can't read the plan's file: {e}" } }
  if is_reloaded {
    fail Refusal { message: "{storage.Conflict {}}. {now_shown}" }
  }
}
