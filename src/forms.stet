// What's typed into each dialog, and how it changes the plan. Ranges are checked here.
import time { Date }
import unicode
import ./plan { Area, BenchArea, Greenhouse, Plan }

// Why a change wasn't made, in words for the grower.
pub data Refusal { message: Text }

pub type Form = greenhouse(GreenhouseForm)

pub fn Form.apply(self, edit plan: Plan) {
  match self {
    :greenhouse(form) => plan.greenhouse = form.read()
  }
}

pub data GreenhouseForm { heated_area: Text, unheated_area: Text, frost_date: Text }

pub fn GreenhouseForm.new(greenhouse: Greenhouse) -> GreenhouseForm {
  GreenhouseForm {
    heated_area: area_field(greenhouse.heated_area),
    unheated_area: area_field(greenhouse.unheated_area),
    frost_date: if greenhouse.frost_date is some(date) { "{date}" } else { "" },
  }
}

fn GreenhouseForm.read(self) -> Greenhouse {
  Greenhouse {
    heated_area: read_bench_area(@heated_area, "Heated"),
    unheated_area: read_bench_area(@unheated_area, "Unheated"),
    frost_date: read_frost_date(@frost_date),
  }
}

fn area_field(area: Area) -> Text {
  if area == 0 { "" } else { area.text().without_trailing_zeros() }
}

fn read_bench_area(text: Str, bench: Str) -> BenchArea {
  if text.is_blank() { return 0 }
  if Area.read(unicode.trim(text)) is some(area) and BenchArea.of(area) is some(valid) {
    return valid
  }

  fail Refusal { message: "{bench} space must be 0 to 10000000, with at most 2 decimals." }
}

fn read_frost_date(text: Str) -> Date? {
  if text.is_blank() { return none }
  date = Date.parse(unicode.trim(text))
    else fail Refusal { message: "Write the frost date as year-month-day, like 2027-05-15." }
  date
}
