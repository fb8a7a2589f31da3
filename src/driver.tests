// Runs the view with no terminal, for the tests of each screen.
import extra/term_ui as ui
import ./app { App }
import ./batch { BatchId }
import ./plan { Plan }
import ./samples { date, row_index, week }
import ./sheet { Sheet }
import ./storage
import ./view

pub const up = "\x1b[A"
pub const down = "\x1b[B"
pub const right = "\x1b[C"
pub const left = "\x1b[D"
pub const home = "\x1b[H"
pub const end = "\x1b[F"
pub const escape = "\x1b"
pub const clear = "\x15"

// How many steps of a save go through before the disk fails.
pub type DiskStep = Int where 0 <= it <= 11

pub data Driver { app: App, session: ui.Session, screen: Text = "", selection: Text = "" }

pub fn Driver.new(plan: Plan, today: Str = "2027-01-07", path: Path = "plan.json") -> Driver {
  app = App.new(path, Sheet.new(plan), date(today))
  var driver = Driver { app, session: ui.Session.new((80, 24)) }
  driver.press("")
  driver
}

// Like `Driver.new`, but the plan is already in its file.
pub fn opened(plan: Plan, today: Str = "2027-01-07") -> Driver {
  storage.save("plan.json", Plan {}, plan)
  Driver.new(plan, today)
}

pub fn saved_plan() -> Plan? { storage.load("plan.json")?.plan }

pub fn Driver.press(edit self, keys: Str) {
  @session.send_keys(keys)
  frame = @session.render((edit provider) => with ui.View = edit provider { view.show(edit @app) })
  @screen = squeezed(frame.text())

  // The first highlight is the screen's tab.
  @selection = squeezed(ui.highlighted_text(frame).cut('\n').1 else "")
}

// Lets that time pass with no key pressed.
pub fn Driver.wait(edit self, time: Duration) {
  @session.advance(time)
  @press("")
}

// Goes to a crop on Crops, or to one of its stages, counted from 1.
pub fn Driver.select_stage(edit self, crop: Str, stage: Size) {
  above = @plan().crops[..@plan().crop_index(crop)].sum(each => 1 + each.stages.size)
  @press("c{home}{down.repeat(above + stage)}")
}

// Goes to that crop and week on Orders.
pub fn Driver.select(edit self, crop: Str, monday: Str) {
  weeks = week(monday) - @app.sale_week
  across = if weeks < 0 { left.repeat(-weeks) } else { right.repeat(weeks) }
  @press("o{home}{down.repeat(@plan().crop_index(crop))}{across}")
}

// Goes to that crop's batch for that week on Sowing.
pub fn Driver.select_batch(edit self, crop: Str, monday: Str) {
  row = @app.sheet.find_batch(BatchId { crop, ready: week(monday) })
  @press("s{home}{down.repeat(row else panic("there's no such batch"))}")
}

// Goes to that week on Benches.
pub fn Driver.select_week(edit self, monday: Str) {
  @press("b{home}{down.repeat(row_index(@app.sheet, monday))}")
}

pub fn Driver.plan(self) -> Plan { @app.sheet.plan }

pub fn Driver.shows(self, text: Str) -> Bool { @screen.contains(text) }

// The text may be wrapped onto more rows, beside a scroll bar.
pub fn Driver.says(self, text: Str) -> Bool {
  squeezed(@screen.replace("┃", "")).replace("\n", " ").contains(text)
}

// Tests shouldn't depend on the widths of columns.
fn squeezed(text: Str) -> Text {
  text.lines().map(line => line.words().list().join(" ")).join("\n")
}
