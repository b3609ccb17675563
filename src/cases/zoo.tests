// What the whole cases in this folder share. Each goes from the records to what's printed, and is
// about one pupil, Kim, and a trip to the zoo. Today is 2027-03-19.
import json
import time { Date }
import ../clearance { Outcome, Records }
import ../conditions { Limits }
import ../plans { Activity, Name, Names, Plan, Rules, Trip }
import ../pupils { Authority, Paper, Pupil, Refusal, Scope, Signer, Slip, Statement, Yearly }
import ../report
import ../samples {
  at_most, by_time, lines_under, march, paper, school_rules, with_detail, withdrawal, yes,
}

pub data Case { trip: Trip, pupils: List<Pupil>, keep_going: Bool = false }

pub fn date(text: Str) -> Date { Date.parse(text) else panic("a case's dates are real") }

pub fn zoo() -> Activity { Activity { id: "zoo", kinds: ["visit"], date: march(20) } }

pub fn signer(take name: Name, until: Date? = none) -> Signer {
  Signer { name, authority: [Authority { from: date("2020-01-01"), until }] }
}

// L1 has `told`, and the current plan, L2, has `planned`. There's no leeway, and Ann and Bob are
// Kim's guardians.
pub fn changed(take told: Activity, take planned: Activity, take papers: List<Paper>) -> Case {
  trip = Trip {
    name: "Zoo day",
    rules: Rules {
      kinds: Map.of_pairs([("visit", :yearly), ("coach", :yearly), ("water", :slip)]),
    },
    earlier: [Plan { id: "L1", issued: march(1), activities: [told] }],
    current: Plan { id: "L2", issued: march(10), activities: [planned] },
  }

  kim = Pupil { id: "Kim", family: "Lee", signers: [signer("Ann"), signer("Bob")], papers }
  Case { trip, pupils: [kim] }
}

pub fn unchanged(take papers: List<Paper>) -> Case { changed(zoo(), zoo(), papers) }

pub fn postponed_to(day: Int, take papers: List<Paper>) -> Case {
  changed(zoo(), Activity { ..zoo(), date: march(day) }, papers)
}

pub fn detail_changed(name: Str, was: Str, now: Str, take papers: List<Paper>) -> Case {
  changed(with_detail(zoo(), name, was), with_detail(zoo(), name, now), papers)
}

// Both letters give this cost.
pub fn at_a_cost_of(cost: Str, take papers: List<Paper>) -> Case {
  detail_changed("cost", cost, cost, papers)
}

pub fn detailed_zoo() -> Activity {
  Activity {
    ..zoo(),
    details: Map.of_pairs([("cost", "9.00"), ("back", "15:00"), ("teacher", "Ms Hill")]),
  }
}

// L1 has the detailed zoo. The school allows some leeway on each detail, and Pat is a former carer.
pub fn revised(take planned: Activity, take papers: List<Paper>) -> Case {
  var given = changed(detailed_zoo(), planned, papers).with_former_carer()
  given.trip.rules.leeway = school_rules().leeway
  given
}

pub fn back_moved_to(back: Str, take papers: List<Paper>) -> Case {
  revised(with_detail(detailed_zoo(), "back", back), papers)
}

// Kim has these papers, and Max has a sound slip. L1 is the only letter, and the case keeps going.
pub fn with_max(take papers: List<Paper>) -> Case {
  var given = unchanged(papers).keeping_going()
  given.trip.current = given.trip.earlier.remove(0)

  slip = filed("m1", "Cat", "2027-03-03", yes("L1", ["zoo"]))
  given.pupils.push(Pupil { id: "Max", family: "Roy", signers: [signer("Cat")], papers: [slip] })
  given
}

pub fn Case.with_former_carer(take self, take name: Name = "Pat", until: Date = march(5)) -> Case {
  @pupils[0].signers.push(signer(name, until))
  self
}

pub fn Case.keeping_going(take self) -> Case { Case { ..self, keep_going: true } }

// Kim's papers. These have the same signer in every case, unless the case says otherwise.

pub fn filed(take id: Name, take by: Name, signed: Str, take says: Statement) -> Paper {
  Paper { id, signer: by, signed: date(signed), says }
}

// Bob's yearly consent.
pub fn y1(take only_if: Limits = Map(), take kinds: Names = ["visit"]) -> Paper {
  given = Yearly { kinds, from: date("2026-09-01"), until: date("2027-07-31"), only_if }
  filed("y1", "Bob", "2026-09-01", :yearly(given))
}

// Bob's newer yearly consent, which limits the cost to 10.00.
pub fn y2(signed: Str = "2027-03-05", take kinds: Names = ["visit"]) -> Paper {
  Paper { ..y1(Map.of_pairs([("cost", at_most(10.00))]), kinds), id: "y2", signed: date(signed) }
}

// Ann's yes to L1.
pub fn s1(take only_if: Limits = Map()) -> Paper {
  slip = Slip { plan: "L1", yes: ["zoo"], only_if: Map.of_pairs([("zoo", only_if)]) }
  filed("s1", "Ann", "2027-03-03", :slip(slip))
}

// Like y1, but only at a cost of up to 10.00, and with Ms Hill.
pub fn limited_consent() -> Paper {
  y1(Map.of_pairs([("cost", at_most(10.00)), ("teacher", :exactly("Ms Hill"))]))
}

// Like s1, but only if the return is by 15:10.
pub fn conditional_slip(take by: Name = "Ann", day: Int = 3, take plan: Name = "L1") -> Paper {
  Paper { id: "s1", signer: by, signed: march(day), says: :slip(slip_if_back_by("15:10", plan)) }
}

pub fn slip_if_back_by(latest: Str, take plan: Name) -> Slip {
  Slip { plan, yes: ["zoo"], only_if: Map.of_pairs([("zoo", back_by(latest))]) }
}

// Ann's refusal note.
pub fn n1(take of: Scope = :everything, until: Date? = none) -> Paper {
  filed("n1", "Ann", "2027-03-02", :refusal(Refusal { of, until }))
}

pub fn w1(take by: Name, take named: Name, day: Int = 5) -> Paper {
  Paper { id: "w1", signer: by, signed: march(day), says: withdrawal(named) }
}

// Its id is its signer and its day, such as Ann12.
pub fn plain_yes(take by: Name, day: Int, take plan: Name = "L2") -> Paper {
  paper(by, day, yes(plan, ["zoo"]))
}

pub fn back_by(latest: Str) -> Limits { Map.of_pairs([("back", by_time(latest))]) }

// What comes out.

// A case that doesn't keep going has to give the same outcome if it does.
pub fn outcome(given: Case) -> Outcome {
  records = Records { trip: given.trip, pupils: given.pupils }
  decided = clearance.clear(records, march(19), given.keep_going)
  expect clearance.clear(records, march(19), keep_going: true) == decided
  decided
}

// Returns the printed lines under each heading that starts with these words.
pub fn printed(heading: Str, given: Case) -> List<Text> {
  lines_under(heading, report.text(given.trip, outcome(given))).flat_map(part => part)
}

pub fn kims_line(given: Case) -> Text { printed("ROSTER", given)[1] }

pub fn is_asking_ann(given: Case) -> Bool {
  outcome(given).rosters[0].entries[0].status is :awaiting(waiting)
    and waiting.ask == :each_of(["Ann"])
}

// Returns what the request says after its first question.
pub fn reasons(given: Case) -> List<Text> { copy printed("REQUEST", given)[2..] }

// Returns the first question's reasons, as JSON.
pub fn not_enough(given: Case) -> Text {
  sent = json.parse(json.encode(outcome(given))).at("requests").item(0)
  sent.at("questions").item(0).at("not_enough").json()
}

pub const cleared_by_y1 = "cleared   Kim: y1 (Bob, 2026-09-01)"
pub const awaiting_either = "AWAITING  Kim: needs an answer from Ann or Bob"
pub const awaiting_ann = "AWAITING  Kim: needs an answer from Ann"
pub const back_in_time = "says yes only if back is by 15:10"
pub const back_too_late = `says yes only if back is by 15:10 (now "15:20")`
