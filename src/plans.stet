// What the school has told families about a trip, and its rules on consent.
import json { Json }
import time { Date }

pub type Name = Text where not it.is_blank(), "can't be blank"
pub type Names = List<Name> where not it.is_empty(), "can't be empty"

// Naming something twice in a list means no more than naming it once.
pub fn once_each(names: [Name]) -> List<Name> {
  claim every name in names { result.has(name) }
  claim every name in result { names.has(name) }

  Set.of(names).keys()
}

// One part of an outing, on one day.
pub data Activity is Json {
  // This stays the same from plan to plan, and is how papers name the activity.
  id: Name,
  // What it involves, such as "walk" or "swimming". Consent has to cover every one of these, while
  // a refusal of any one is enough.
  kinds: Names,
  date: Date,
  // Whatever else families were told, such as the place, the cost and the time of return.
  details: Map<Text, Text> = Map(),
}

// The trip as one letter home described it.
pub data Plan is Json { id: Name, issued: Date, activities: List<Activity> }

pub fn Plan.activity(self, id: Str) -> read Activity? {
  @activities.first_where(activity => activity.id == id)
}

// The least that a kind of activity needs. A slip will always do.
pub type Needs = yearly | slip

pub type Amount = Decimal(2)
pub type Rise = Amount where it >= 0, "can't be negative"
pub type Span = Int where it >= 0, "can't be negative"

// Reads a detail such as "5", "5.50" or "-2.00". Amount.read alone would also take "1.200", which
// may mean twelve hundred, and "+4.00", which may be a surcharge.
pub fn read_amount(detail: Str) -> Amount? {
  (whole, fraction) = detail.trim_prefix("-").cut('.')
  places = fraction else ""
  if places.size > 2 or not is_digits(whole) or not is_digits(places) { return none }
  Amount.read(detail)
}

fn is_digits(text: Str) -> Bool { text.bytes.all(byte => byte.is_digit()) }

// How far a detail may change before a slip needs signing again.
pub type Leeway =
  | no_change
  | any_change
  | rise(Rise)     // An amount may fall, or rise by this much.
  | minutes(Span)  // A time of day may move this far, either way.

pub data Rules is Json {
  // Every kind of activity that the school knows.
  kinds: Map<Text, Needs>,
  // The leeway for each detail. One that isn't listed has none.
  leeway: Map<Text, Leeway> = Map(),
  // How many days an activity may move, either way.
  date_leeway_days: Span = 0,
}

pub data Trip is Json {
  name: Name,
  rules: Rules,
  // The plans that the current one has replaced, which slips may still answer.
  earlier: List<Plan> = [],
  current: Plan,
}

pub fn Trip.plan(self, id: Str) -> read Plan? {
  if @current.id == id { return @current }
  @earlier.first_where(plan => plan.id == id)
}

// Returns an activity as one of the plans described it.
pub fn Trip.as_told(self, plan: Str, activity: Str) -> read Activity? {
  (try @plan(plan)).activity(activity)
}

pub fn Trip.has_ever_planned(self, id: Str) -> Bool {
  @current.activity(id) is not none or @earlier.any(plan => plan.activity(id) is not none)
}
