// Keeps the plan in a JSON file.
import io
import json
import ./plan { Plan }
import ./sheet { Sheet }

// Something else has changed the file since it was read.
pub data Conflict {}

pub Conflict is Shown {
  fn text(self) -> LogLine { "the file was changed by something else" }
}

// Returns none if there's no such file.
pub fn read_plan(path: Path) -> Plan? {
  contents = io.read(path) catch io.Error { reason: :missing, .. } { return none }
  json.decode_saved<Plan>(contents)
}

pub fn load(path: Path) -> Sheet? { Sheet.new(try read_plan(path)) }

// Saves `after`, unless the file holds anything other than `before`.
pub fn save(path: Path, before: Plan, after: Plan) {
  io.update(path, wait: 5s, contents => {
    if contents is some(saved) {
      current = json.decode_saved<Plan>(saved) catch _ { fail Conflict {} }
      if current != before { fail Conflict {} }
    }

    "{json.pretty(json.encode(after))}\n".into_bytes()
  })
}
