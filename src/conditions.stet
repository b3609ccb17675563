// The conditions that a signer puts on a yes, and whether an activity meets them.
import json { Json }
import time { TimeOfDay }
import ./plans { Activity, Amount, read_amount }
import ./spec/meaning
import ./spec/reason_spec

// What a signer asks of one detail. A ceiling or a time includes the limit itself.
pub type Limit = at_most(Ceiling) | by(TimeOfDay) | exactly(Text)

pub Limit is Json { exactly as "is" }

// This is read as a detail's amount is. A plain Amount would also take "1.200" and "+4.00".
pub data Ceiling { amount: Amount }

pub Ceiling is Shown, FromText {
  is_number = true
  misfit = "must be an amount, such as 10.00"

  fn text(self) -> Text { @amount.text() }
  fn read(text: Str) -> Ceiling? { Ceiling { amount: try read_amount(text) } }
}

// A limit for each of some details.
pub type Limits = Map<Text, Limit>

// A limit beside what the current plan says. `now` is none if the plan doesn't have the detail.
pub data Condition { detail: Text, limit: Limit, now: Text? }

pub fn all(limits: Limits, activity: Activity) -> List<Condition> {
  claim result.is_empty() == limits.is_empty()
  claim reason_spec.are_the_conditions(limits, activity, result)

  limits.map((detail, limit) => Condition { detail, limit, now: activity.details.get(detail) })
}

pub fn unmet(limits: Limits, activity: Activity) -> List<Condition> {
  claim result.is_empty() == meaning.are_met(limits, activity)
  claim reason_spec.are_the_unmet(limits, activity, result)

  limits.filter_map((detail, limit) => {
    now = activity.details.get(detail)
    if limit.allows(now) { none } else { Condition { detail, limit, now } }
  })
}

pub fn Limit.allows(self, detail: Str?) -> Bool {
  claim result == meaning.is_met(self, detail)

  value = detail else return false
  match self {
    :at_most(ceiling) => read_amount(value) is some(amount) and amount <= ceiling.amount
    :by(latest) => TimeOfDay.parse(value) is some(stated) and is_in_time(stated, latest)
    :exactly(text) => value == text
  }
}

// A time doesn't say which day it's on. Against a later limit, one before this hour is the next
// day's.
const morning_hour = 6

fn is_in_time(stated: TimeOfDay, latest: TimeOfDay) -> Bool {
  is_next_day = stated.hour < morning_hour <= latest.hour
  stated <= latest and not is_next_day
}

// Whether the signer's own words have this name in them. "Pat's car" has Pat, and "Patio" doesn't.
pub fn Condition.mentions(self, name: Str) -> Bool {
  has_word(@detail, name) or (@limit is :exactly(text) and has_word(text, name))
}

fn has_word(text: [u8], word: [u8]) -> Bool {
  for at in 0..text.size {
    if text[at..].starts_with(word)
        and not is_letter_at(text, at - 1)
        and not is_letter_at(text, at + word.size) {
      return true
    }
  }

  false
}

fn is_letter_at(text: [u8], at: Int) -> Bool { text.get(at) is some(byte) and byte.is_letter() }
