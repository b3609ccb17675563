// A small school and trip that the tests share.
import time { Date, TimeOfDay }
import ./conditions { Ceiling, Limit }
import ./plans { Activity, Amount, Name, Names, Plan, Rules, Trip }
import ./pupils {
  Authority, Paper, Pupil, Refusal, Scope, Signer, Slip, Statement, Withdrawal, Yearly,
}

// Returns a day in March 2027.
pub fn march(day: Int) -> Date { Date.of(2027, 3, day) else panic("March has 31 days") }

pub fn school_rules() -> Rules {
  Rules {
    kinds: Map.of_pairs([("walk", :yearly), ("coach", :yearly), ("swimming", :slip)]),
    leeway: Map.of_pairs([("teacher", :any_change), ("cost", :rise(2.00)), ("back", :minutes(30))]),
  }
}

pub fn park() -> Activity {
  Activity {
    id: "park",
    kinds: ["walk"],
    date: march(20),
    details: Map.of_pairs([("place", "Elm Park"), ("cost", "5.00"), ("back", "15:00")]),
  }
}

pub fn with_detail(take activity: Activity, name: Str, value: Str) -> Activity {
  activity.details[name] = value
  activity
}

pub fn pool() -> Activity {
  Activity { id: "pool", kinds: ["coach", "swimming"], date: march(20) }
}

// The plan "first" has the park and the pool. The current plan, "second", has these activities.
pub fn trip_with(take activities: List<Activity>) -> Trip {
  Trip {
    name: "Spring outing",
    rules: school_rules(),
    earlier: [Plan { id: "first", issued: march(1), activities: [park(), pool()] }],
    current: Plan { id: "second", issued: march(10), activities },
  }
}

// Ann and Bob may always sign. Cat may from the 5th to the 12th, Dan only for walks, and Eve never.
pub fn pupil_with(take papers: List<Paper>) -> Pupil {
  Pupil {
    id: "Kim",
    family: "Lee",
    signers: [
      Signer { name: "Ann", authority: [Authority { from: march(1) }] },
      Signer { name: "Bob", authority: [Authority { from: march(1) }] },
      Signer { name: "Cat", authority: [Authority { from: march(5), until: march(12) }] },
      Signer { name: "Dan", authority: [Authority { from: march(1), only: ["walk"] }] },
      Signer { name: "Eve", authority: [] },
    ],
    papers,
  }
}

// A paper's id is its signer and its day, such as Ann3.
pub fn paper(take signer: Name, day: Int, take says: Statement) -> Paper {
  Paper { id: "{signer}{day}", signer, signed: march(day), says }
}

pub fn yes(take plan: Name, take activities: List<Name>) -> Statement {
  :slip(Slip { plan, yes: activities })
}

pub fn yearly(take kinds: Names, from: Int = 1, until: Int = 31) -> Statement {
  :yearly(Yearly { kinds, from: march(from), until: march(until) })
}

pub fn no(take plan: Name, take activities: List<Name>) -> Statement {
  :slip(Slip { plan, no: activities })
}

pub fn refusal(take of: Scope) -> Statement { :refusal(Refusal { of }) }

pub fn withdrawal(take id: Name) -> Statement { :withdrawal(Withdrawal { refusal: id }) }

pub fn at_most(amount: Amount) -> Limit { :at_most(Ceiling { amount }) }

pub fn by_time(latest: Str) -> Limit {
  :by(TimeOfDay.parse(latest) else panic("a sample's times are real"))
}

// Returns a report's lines under each heading that starts with these words.
pub fn lines_under(heading: Str, report: Str) -> List<List<Text>> {
  report.split_text("\n\n")
    .filter(part => part.starts_with(heading))
    .map(part => part.lines()[1..].map(line => Text(line.trim())))
}
