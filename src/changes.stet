// Compares what a signer was told about an activity with what's planned now.
import json { Json }
import time { Date, TimeOfDay }
import ./plans { Activity, Amount, Leeway, Rules }

// A difference that needs fresh consent.
pub type Change = moved(Moved) | new_kind(NewKind) | detail(ChangedDetail)

pub data Moved { was: Date, now: Date }
pub data NewKind { kind: Text }

// `was` is none for a detail that has been added, and `now` for one that has been dropped.
pub data ChangedDetail { name: Text, was: Text?, now: Text? }

pub Change is Json { tag = :member("type") }

// Returns the differences that need fresh consent. If there are none, the signer's yes still holds.
pub fn needing_consent(rules: Rules, told: Activity, planned: Activity) -> List<Change> {
  var changes = List<Change>()
  if time.days_between(told.date, planned.date).abs() > rules.date_leeway_days {
    changes.push(:moved(Moved { was: told.date, now: planned.date }))
  }

  for kind in planned.kinds {
    if not told.kinds.has(kind) { changes.push(:new_kind(NewKind { kind })) }
  }

  dropped = told.details.keys().filter(name => not planned.details.has(name))
  for name in planned.details.keys() + dropped {
    was = told.details.get(name)
    now = planned.details.get(name)
    if not is_within(rules.leeway.get(name) else :no_change, was, now) {
      changes.push(:detail(ChangedDetail { name, was, now }))
    }
  }

  changes
}

// A change that can't be measured, such as from "free" to "1.00", is never within a limit.
fn is_within(leeway: Leeway, was: Str?, now: Str?) -> Bool {
  if was == now { return true }
  match leeway {
    :no_change => false
    :any_change => true
    :rise(limit) => rise(was, now) is some(amount) and amount <= limit
    :minutes(limit) => minutes_apart(was, now) is some(minutes) and minutes <= limit
  }
}

fn rise(was: Str?, now: Str?) -> Amount? {
  before = try Amount.read(try was)
  after = try Amount.read(try now)
  after.checked_sub(before)
}

// Part of a minute counts as a whole one.
fn minutes_apart(was: Str?, now: Str?) -> Int? {
  before = try TimeOfDay.parse(try was)
  after = try TimeOfDay.parse(try now)
  (after.ms_since_midnight() - before.ms_since_midnight()).abs().ceil_div(60_000)
}
