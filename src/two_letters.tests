// Whole cases in which a child could be wrongly sent, or wrongly left behind. They all have one
// pupil, Kim, and two letters about a trip to the zoo, with no leeway.
import time { Date }
import ./clearance { Outcome, Records, keep_going }
import ./conditions { Limits }
import ./plans { Activity, Name, Names, Plan, Rules, Trip }
import ./pupils { Authority, Paper, Pupil, Signer, Slip, Yearly }
import ./report
import ./samples { by_time, march, with_detail }

fn date(text: Str) -> Date { Date.parse(text) else panic("a case's dates are real") }

fn zoo() -> Activity { Activity { id: "zoo", kinds: ["visit"], date: march(20) } }

// L1 has `told`, and the current plan, L2, has `planned`.
fn records(take told: Activity, take planned: Activity, take papers: List<Paper>) -> Records {
  trip = Trip {
    name: "Zoo day",
    rules: Rules {
      kinds: Map.of_pairs([("visit", :yearly), ("coach", :yearly), ("water", :slip)]),
    },
    earlier: [Plan { id: "L1", issued: march(1), activities: [told] }],
    current: Plan { id: "L2", issued: march(10), activities: [planned] },
  }

  from = date("2020-01-01")
  signers: List<Signer> = [
    Signer { name: "Ann", authority: [Authority { from }] },
    Signer { name: "Bob", authority: [Authority { from }] },
  ]

  Records { trip, pupils: [Pupil { id: "Kim", family: "Lee", signers, papers }] }
}

fn y1(take only_if: Limits = Map(), take kinds: Names = ["visit"]) -> Paper {
  from = date("2026-09-01")
  given = Yearly { kinds, from, until: date("2027-07-31"), only_if }
  Paper { id: "y1", signer: "Bob", signed: from, says: :yearly(given) }
}

fn s1(take only_if: Limits = Map()) -> Paper {
  slip = Slip { plan: "L1", yes: ["zoo"], only_if: Map.of_pairs([("zoo", only_if)]) }
  Paper { id: "s1", signer: "Ann", signed: march(3), says: :slip(slip) }
}

// For records without mistakes, this is the same as `clear`.
fn outcome(given: Records) -> Outcome { keep_going(given, march(19)) }

// Returns the printed lines under each heading that starts with these words.
fn printed(heading: Str, given: Records) -> List<Text> {
  report.text(given.trip, outcome(given))
    .split_text("\n\n")
    .filter(part => part.starts_with(heading))
    .flat_map(part => part.lines()[1..].map(line => Text(line.trim())))
}

fn roster_line(given: Records) -> Text { printed("ROSTER", given)[1] }

// Returns what the request says after its first question.
fn reasons(given: Records) -> List<Text> { copy printed("REQUEST", given)[2..] }

const cleared_by_y1 = "cleared   Kim: y1 (Bob, 2026-09-01)"
const awaiting_either = "AWAITING  Kim: needs an answer from Ann or Bob"
const awaiting_ann = "AWAITING  Kim: needs an answer from Ann"

fn back_at(back: Str) -> Activity { with_detail(zoo(), "back", back) }

fn back_by(latest: Str) -> Limits { Map.of_pairs([("back", by_time(latest))]) }

fn with_return_moved_to(back: Str) -> Records {
  records(back_at("21:30"), back_at(back), [y1(), s1(back_by("22:00"))])
}

test "a slip's signer is asked again if the return moves past their limit, even after midnight" {
  back = each("23:45", "00:15", "05:59")
  given = with_return_moved_to(back)
  unmet = "says yes only if back is by 22:00 (now \"{back}\")"
  expect roster_line(given) == "{awaiting_ann}; s1 (Ann, 2027-03-03) {unmet}"
  expect reasons(given)[1..]
    == ["The paper signed on 2027-03-03 {unmet}.", "This needs an answer from Ann."]
}

test "a return at 06:00 is taken to be on the activity's own day" {
  expect roster_line(with_return_moved_to("06:00")) == cleared_by_y1
}

test "a yearly consent covers a return after midnight only if its limit is after midnight too" {
  (back, latest) = each(("00:15", "22:00"), ("00:31", "00:30"), ("23:45", "00:30"))
  expect roster_line(records(back_at(back), back_at(back), [y1(back_by(latest))]))
    == awaiting_either
  expect roster_line(records(back_at("00:15"), back_at("00:15"), [y1(back_by("00:30"))]))
    == "{cleared_by_y1}; y1 (Bob, 2026-09-01) says yes only if back is by 00:30"
}
