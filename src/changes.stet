// Compares what a signer was told about an activity with what's planned now.
import json { Json }
import time { Date, TimeOfDay }
import ./plans { Activity, Leeway, Rules, read_amount }
import ./spec/meaning
import ./spec/reason_spec

// A difference that needs fresh consent.
pub type Change = moved(Moved) | new_kind(NewKind) | detail(ChangedDetail)

pub data Moved { was: Date, now: Date }
pub data NewKind { kind: Text }

// `was` is none for a detail that has been added, and `now` for one that has been dropped.
pub data ChangedDetail { name: Text, was: Text?, now: Text? }

pub Change is Json { tag = :member("type") }

// Returns the differences that need fresh consent. If there are none, the signer's yes still holds.
pub fn needing_consent(rules: Rules, told: Activity, planned: Activity) -> List<Change> {
  claim result.is_empty() == meaning.is_as_told(rules, told, planned)
  claim reason_spec.are_the_changes(rules, told, planned, result)

  moves(rules, told, planned) + new_kinds(told, planned) + changed_details(rules, told, planned)
}

fn moves(rules: Rules, told: Activity, planned: Activity) -> List<Change> {
  if time.days_between(told.date, planned.date).abs() <= rules.date_leeway_days { return [] }
  [:moved(Moved { was: told.date, now: planned.date })]
}

fn new_kinds(told: Activity, planned: Activity) -> List<Change> {
  claim every change in result {
    change is :new_kind(added)
      and any kind in planned.kinds { kind == added.kind and not told.kinds.has(kind) }
  }

  claim every kind in planned.kinds {
    told.kinds.has(kind)
      or any change in result { change is :new_kind(added) and added.kind == kind }
  }

  plans.once_each(planned.kinds)
    .filter(kind => not told.kinds.has(kind))
    .map(kind => Change.new_kind(NewKind { kind }))
}

fn changed_details(rules: Rules, told: Activity, planned: Activity) -> List<Change> {
  claim result.is_empty() == meaning.details_hold(rules, told, planned)
  claim every change in result { reason_spec.is_real(rules, told, planned, change) }
  claim reason_spec.has_each_detail(rules, told, planned, result)

  dropped = told.details.keys().filter(name => not planned.details.has(name))
  (planned.details.keys() + dropped).filter_map(name => {
    was = told.details.get(name)
    now = planned.details.get(name)
    if is_within(rules.leeway.get(name), was, now) { return none }
    Change.detail(ChangedDetail { name, was, now })
  })
}

// A change that can't be measured, such as from "free" to "1.00", is never within a limit.
fn is_within(leeway: Leeway?, was: Str?, now: Str?) -> Bool {
  claim result == meaning.is_allowed_change(leeway, was, now)

  if was == now { return true }
  match leeway else :no_change {
    :no_change => false
    :any_change => true
    :rise(limit) => hundredths_risen(was, now) is some(risen) and risen <= limit.units
    :minutes(limit) => minutes_apart(was, now) is some(minutes) and minutes <= limit
  }
}

fn hundredths_risen(was: Str?, now: Str?) -> i128? {
  before = try read_amount(try was)
  after = try read_amount(try now)
  i128(after.units) - i128(before.units)
}

// Part of a minute counts as a whole one.
fn minutes_apart(was: Str?, now: Str?) -> Int? {
  before = try TimeOfDay.parse(try was)
  after = try TimeOfDay.parse(try now)
  (after.ms_since_midnight() - before.ms_since_midnight()).abs().ceil_div(60_000)
}
