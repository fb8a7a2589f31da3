// Every change that the grower can make to the plan, and what she's then told.
import time { Date }
import ./batch { Batch }
import ./calendar { Week }
import ./forms { Form }
import ./notice { Notice, Refusal }
import ./plan { Crop, Plan, Stage }
import ./put_off
import ./remedies { Remedy }
import ./wording { count_text }

// A crop or a stage is given by its position.
pub type Change =
  | form(Form)
  | delete_crop(Size)
  | delete_stage(crop: Size, stage: Size)
  | sow_earlier(Batch)
  | sow_later(Batch)
  | put_off(crop: Size, from: Week)
  | remedy(Remedy)

// Says whether to compare past sowings before and after the change, and warn if they differ.
pub fn Change.warns(self) -> Bool {
  match self {
    // These rewrite no sowing, though a new name or sale week would make it look like another.
    :form(:crop(_)) | :put_off(_, _) => false
    // Its own message says that its orders are gone.
    :delete_crop(_) => false
    :form(:greenhouse(_) | :stage(_) | :order(_)) | :delete_stage(_, _) => true
    :sow_earlier(_) | :sow_later(_) | :remedy(_) => true
  }
}

pub type Outcome = saved(message: Text?) | refused(reason: Text)

// A warning about past sowings takes the place of the change's own message. It follows a refusal,
// since a save that failed may still have reached the file.
pub fn Outcome.notice(self, warning: Text?) -> Notice? {
  claim if self is :saved(_) and warning is not none { result is some(:warned(_)) }

  match (self, warning) {
    (:saved(none), none) => none
    (:saved(some(message)), none) => :done(message)
    (:saved(_), some(text)) => :warned(text)
    (:refused(reason), none) => :refused(reason)
    (:refused(reason), some(text)) => :refused("{reason} {text}")
  }
}

// Returns what to say once the change is saved, if anything.
// allow(slow-guard): it runs once for each change, and so does working out the whole sheet
pub fn Change.apply(self, edit plan: Plan, today: Date) -> Text? {
  claim if succeeds { keeps_promise(self, old plan, plan, today) }

  match self {
    :form(form) => form.apply(edit plan)
    :delete_crop(crop) => return deleted("{plan.crops.remove(crop).name} and its orders")
    :delete_stage(crop, stage) => return deleted(delete_stage(edit plan.crops[crop], stage).name)
    :sow_earlier(batch) => sow_earlier(edit plan, batch)
    :sow_later(batch) => sow_later(edit plan, batch)
    :put_off(crop, from) => {
      tally = put_off.apply(edit plan.crops[crop], from, today)
      return tally.message(plan.crops[crop].name)
    }
    :remedy(remedy) => remedy.apply(edit plan)
  }

  none
}

// Putting off and remedies do what their own modules say. Nothing is claimed of other changes.
pub spec fn keeps_promise(change: Change, before: Plan, after: Plan, today: Date) -> Bool {
  match change {
    :put_off(crop, from) => {
      put_off.is_applied(before, after, crop, from, today) and not calendar.has_passed(from, today)
    }
    :remedy(remedy) => remedies.is_applied(remedy, before, after)
    else => true
  }
}

fn deleted(what: Str) -> Text { "Deleted {what}. Press u to undo." }

fn delete_stage(edit crop: Crop, position: Size) -> Stage {
  if crop.stages.size == 1 { fail Refusal { message: "A crop needs at least one stage." } }
  crop.stages.remove(position)
}

// allow(slow-guard): it runs once for each change, and so does working out the whole sheet
fn sow_earlier(edit plan: Plan, batch: Batch) {
  edit crop = plan.crops[plan.crop_index(batch.crop)]
  if batch.weeks_early >= crop.can_hold_weeks {
    limit = count_text(crop.can_hold_weeks, "week")
    fail Refusal { message: "{crop.name} can hold {limit}, so it can't be sown any earlier." }
  }

  crop.set_weeks_early(batch.ready, batch.weeks_early + 1)
}

// allow(slow-guard): it runs once for each change, and so does working out the whole sheet
fn sow_later(edit plan: Plan, batch: Batch) {
  if batch.weeks_early == 0 {
    fail Refusal { message: "It can't be sown later than normal, or it wouldn't be ready in time." }
  }

  plan.crops[plan.crop_index(batch.crop)].set_weeks_early(batch.ready, batch.weeks_early - 1)
}
