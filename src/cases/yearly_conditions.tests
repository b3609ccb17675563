// A yearly consent with conditions, which only covers an activity that meets them.
import ../pupils { Paper }
import ../samples { at_most, with_detail }
import ./zoo { Case, detailed_zoo, kims_line, limited_consent, reasons, revised, y1 }

fn cost_changed_to(cost: Str, take papers: List<Paper>) -> Case {
  revised(with_detail(detailed_zoo(), "cost", cost), papers)
}

test "a yearly consent clears an activity that meets its conditions, and the entry gives them" {
  expect kims_line(cost_changed_to("10", [limited_consent()]))
    == "cleared   Kim: y1 (Bob, 2026-09-01); "
      + `y1 (Bob, 2026-09-01) says yes only if cost is at most 10.00 and teacher is "Ms Hill"`
}

test "a yearly consent with an unmet condition isn't enough, and the request says which" {
  cost = each("10.01", "free")
  given = cost_changed_to(cost, [limited_consent()])
  expect kims_line(given) == "AWAITING  Kim: needs an answer from Ann or Bob"
  expect reasons(given) == [
    "The paper signed on 2026-09-01 says yes only if cost is at most 10.00 (now \"{cost}\").",
    "This needs an answer from Ann or Bob.",
  ]
}

test "a yearly consent with an unmet condition holds nobody back" {
  plain = Paper { ..y1(), id: "y2", signer: "Ann" }
  expect kims_line(cost_changed_to(each("10.01", "free"), [limited_consent(), plain]))
    == "cleared   Kim: y2 (Ann, 2026-09-01)"
}

test "a request gives every unmet condition, whatever the leeway" {
  planned = with_detail(with_detail(detailed_zoo(), "cost", "11.00"), "teacher", "Mr Shah")
  expect reasons(revised(planned, [limited_consent()]))[0]
    == `The paper signed on 2026-09-01 says yes only if cost is at most 10.00 (now "11.00") and `
      + `teacher is "Ms Hill" (now "Mr Shah").`
}

test "a request gives no conditions of a paper that wouldn't be a yes anyway" {
  expect reasons(cost_changed_to("50.00", [Paper { ..limited_consent(), signer: "Gran" }]))[0]
    == "The paper signed on 2026-09-01 isn't from someone who could consent to this."

  var given = cost_changed_to("50.00", [limited_consent()])
  given.trip.rules.kinds["visit"] = :slip
  expect reasons(given)[0]
    == "The paper signed on 2026-09-01 is a yearly consent, and the school needs a slip for this."
}
