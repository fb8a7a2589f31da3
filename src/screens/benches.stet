// The table of weeks, with the space that each needs on both kinds of bench.
import extra/term_ui as ui
import extra/tui { Run, Style }
import /src/app { App }
import /src/calendar
import /src/jobs
import /src/plan { Area }
import /src/sheet { BenchWeek, Sheet }
import /src/styles
import /src/wording { area_text }

pub fn show(edit app: App) {
  sheet = copy app.sheet
  if sheet.weeks.is_empty() { return ui.text(wording.no_orders_hint) }

  greenhouse = sheet.plan.greenhouse
  columns = [
    ui.TableColumn { title: "Week of", width: :fixed(13) },
    ui.TableColumn { title: "Heated", width: :fit, align: :right },
    ui.TableColumn { title: "of {area_text(greenhouse.heated_area)} sq ft" },
    ui.TableColumn { title: "Unheated", width: :fit, align: :right },
    ui.TableColumn { title: "of {area_text(greenhouse.unheated_area)} sq ft" },
    ui.TableColumn { title: "Outside", width: :fit, align: :right },
    ui.TableColumn { title: "Short", width: :fit, align: :right },
  ]

  heated_peak = sheet.weeks.map(row => row.heated).max() else 0
  unheated_peak = sheet.weeks.map(row => row.unheated).max() else 0
  app.week_row = ui.table_list(
    "weeks",
    columns,
    sheet.weeks.size,
    app.week_row,
    (index, column) => {
      row = sheet.weeks[index]
      match column {
        0 => ui.label(
          "{if app.is_this_week(row.week) { "▸" } else { " " }}{calendar.full_name(row.week).pad_start(11)}"
        )
        1 => amount(
          row.heated,
          if sheet.heated_excess(row) > 0 { styles.bad } else { styles.plain },
        )
        2 => bar(row.heated, greenhouse.heated_area, heated_peak)
        3 => amount(
          row.unheated,
          if sheet.unheated_excess(row) > 0 { styles.bad } else { styles.plain },
        )
        4 => bar(row.unheated, greenhouse.unheated_area, unheated_peak)
        5 => amount(row.outside, styles.caution)
        else => amount(sheet.shortfall(row), styles.bad)
      }
    },
  )

  if ui.is_pressed(:enter, help: "the week's jobs") { app.screen = :jobs }
  if ui.is_pressed(:char('m'), help: "make room") { app.list_remedies(sheet.weeks[app.week_row]) }
  ui.separator()

  // There are two warnings at most, and the second may wrap.
  ui.column(height: :fixed(3), () => explanation(sheet, sheet.weeks[app.week_row]))
}

fn amount(area: Area, style: Style) {
  ui.label(if area == 0 { "" } else { area.text().with_commas() }, style: style, align: :right)
}

fn explanation(sheet: Sheet, row: BenchWeek) {
  warnings = jobs.warnings(sheet, row)
  if warnings.is_empty() {
    ui.label("Everything fits in this week.", style: styles.muted)
  }

  for warning in warnings { ui.text(warning, style: styles.caution) }
}

fn bar(needed: Area, available: Area, peak: Area) {
  ui.with_size(height: :fixed(1), (width, _) => {
    (used, free, over) = bar_cells(needed, available, peak, width)
    runs: List<Run> = [
      Run { text: "■".repeat(used), style: styles.good },
      Run { text: "·".repeat(free), style: styles.muted },
      Run { text: "▒".repeat(over), style: styles.bad },
    ]
    ui.styled_text(runs, wraps: false)
  })
}

// Returns the cells for the space that's used, free and lacking. All weeks share a scale, and it
// rounds so that even a small excess shows.
fn bar_cells(needed: Area, available: Area, peak: Area, width: Size) -> (Size, Size, Size) {
  require 0 <= needed <= peak and available >= 0

  scale = max(peak, available).units
  if scale == 0 { return (0, 0, 0) }
  bench = available.units * width / scale
  filled = needed.units.mul_div(width, scale, :up) else panic("a share is at most the width")
  if needed > available { return (bench, 0, filled - bench) }
  used = min(filled, bench)
  (used, bench - used, 0)
}

expect bar_cells(5, 10, 20, 20) == (5, 5, 0) and bar_cells(20, 10, 20, 20) == (10, 0, 10)
expect bar_cells(1000.01, 1000, 1000.01, 10) == (9, 0, 1) and bar_cells(0, 0, 0, 10) == (0, 0, 0)
