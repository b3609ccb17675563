// A small school and trip that the tests share.
import time { Date }
import ./plans { Activity, Rules }

// Returns a day in March 2027.
pub fn march(day: Int) -> Date { Date.of(2027, 3, day) else panic("March has 31 days") }

pub fn school_rules() -> Rules {
  Rules {
    kinds: Map.of_pairs([("walk", :yearly), ("coach", :yearly), ("swimming", :slip)]),
    leeway: Map.of_pairs([("teacher", :any_change), ("cost", :rise(2.00)), ("back", :minutes(30))]),
  }
}

pub fn park() -> Activity {
  Activity {
    id: "park",
    kinds: ["walk"],
    date: march(20),
    details: Map.of_pairs([("place", "Elm Park"), ("cost", "5.00"), ("back", "15:00")]),
  }
}

pub fn with_detail(take activity: Activity, name: Str, value: Str) -> Activity {
  activity.details[name] = value
  activity
}
