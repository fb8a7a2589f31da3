// Crops and dates that the tests share.
import time { Date }
import ./calendar { Week }
import ./plan { Bench, Cells, Crop, LossPercent, Stage, StageWeeks }

pub fn date(text: Str) -> Date { Date.parse(text) else panic("{text} isn't a date") }

pub fn week(text: Str) -> Week {
  calendar.week_of(date(text)) else panic("{text} has no week")
}

// Every tray takes 1.5 square feet.
pub fn stage(name: Str, weeks: StageWeeks, cells: Cells, loss: LossPercent, bench: Bench) -> Stage {
  Stage { name, weeks, cells_per_tray: cells, tray_area: 1.5, loss_percent: loss, bench }
}

pub fn tomato() -> Crop {
  stages = [stage("Plug", 3, 72, 20, :heated), stage("Pot", 4, 18, 5, :unheated)]
  Crop { name: "Tomato", hardiness: :tender, stages }
}
