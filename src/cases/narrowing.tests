// A limit on one yearly consent, which narrows its signer's others.
import ../clearance { BadRecords }
import ../pupils { Authority, Paper }
import ../samples { at_most, march, paper, refusal }
import ./zoo {
  Case, at_a_cost_of, awaiting_ann, awaiting_either, cleared_by_y1, filed, kims_line, not_enough,
  outcome, reasons, s1, y1, y2,
}

const y1_is_narrowed = `{"source":{"paper":"y1","signed":"2026-09-01"},"why":{"type":"narrowed"}}`
const narrowed_words = "is a yearly consent that its signer has narrowed, so it doesn't cover this"

test "a signer's new limit narrows their old yearly consent, and the family is asked" {
  signed = each("2027-03-05", "2026-09-01")
  given = at_a_cost_of("40.00", [y1(), y2(signed)])
  expect kims_line(given) == awaiting_either
  expect not_enough(given).starts_with("[{y1_is_narrowed},")
  expect reasons(given) == [
    "The paper signed on 2026-09-01 {narrowed_words}.",
    "The paper signed on {signed} says yes only if cost is at most 10.00 (now \"40.00\").",
    "This needs an answer from Ann or Bob.",
  ]
}

test "a new limit that's met narrows nothing" {
  newer = y2(each("2027-03-05", "2027-04-05"))
  expect kims_line(at_a_cost_of("10.00", [y1(), newer]).keeping_going()).starts_with(cleared_by_y1)
  expect kims_line(at_a_cost_of("10.00", [y1(), y2()]))
    == "{cleared_by_y1} and y2 (Bob, 2027-03-05); "
      + "y2 (Bob, 2027-03-05) says yes only if cost is at most 10.00"
}

test "a narrowed consent isn't a no, and an entry doesn't cite it or give its conditions" {
  papers: List<Paper> = [
    y1(Map.of_pairs([("cost", at_most(50.00))])),
    y2(each("2027-03-05", "2027-04-05")),
  ]

  slip = Paper { ..s1(), signer: each("Ann", "Bob") }
  expect kims_line(at_a_cost_of("40.00", papers + [slip]).keeping_going())
    == "cleared   Kim: s1 ({slip.signer}, 2027-03-03)"
  expect kims_line(
    at_a_cost_of("40.00", papers + [Paper { ..y1(), id: "y3", signer: "Ann" }]).keeping_going()
  ) == "cleared   Kim: y3 (Ann, 2026-09-01)"

  note = paper("Ann", each(2, 25), refusal(:everything))
  expect kims_line(at_a_cost_of("40.00", papers + [note]).keeping_going())
    == "REFUSED   Kim: {note.id} (Ann, {note.signed})"
}

test "a limit doesn't narrow a consent that's another's or newer, or for other kinds" {
  other = each(
    Paper { ..y2(), signer: "Ann" },
    Paper { ..y2("2027-04-05"), signer: "Ann" },
    y2(kinds: ["coach"]),
    y2("2026-08-31"),
  )

  expect kims_line(at_a_cost_of("40.00", [y1(), other]).keeping_going()) == cleared_by_y1
}

test "a new limit needs as much authority as a no does" {
  var given = at_a_cost_of("40.00", [y1(), y2()])
  given.pupils[0].signers[1].authority[0].until = march(1)
  expect kims_line(given) == cleared_by_y1

  given.pupils[0].signers[1].authority.push(Authority { from: march(2), only: ["coach"] })
  expect kims_line(given) == awaiting_ann
}

test "a limit that's set aside narrows its signer's others, whatever its kinds and dates" {
  mistyped = each(y2("2027-04-05"), y2("2027-04-05", ["coach"]), y2("2026-08-31", ["vist"]))
  given = at_a_cost_of("40.00", [y1(), mistyped]).keeping_going()
  expect outcome(given).to_mend.map(item => item.paper) == ["y2"]
  expect kims_line(given) == awaiting_either
  expect not_enough(given) == "[{y1_is_narrowed}]"
  expect outcome(Case { ..given, keep_going: false }) fails BadRecords { .. }
}

test "a consent is narrowed by a limit of the same day, and not by an earlier one" {
  later = Paper { ..y1(), id: "y3", signed: march(6) }
  expect kims_line(at_a_cost_of("40.00", [y1(), y2(), later]))
    == "cleared   Kim: y3 (Bob, 2027-03-06)"

  same_day = at_a_cost_of("40.00", [y1(), y2(), Paper { ..later, signed: march(5) }])
  expect kims_line(same_day) == awaiting_either

  [first, second, third] = outcome(same_day).requests[0].questions[0].not_enough else {
    panic("each of the three papers has a reason")
  }

  expect first.source.paper == "y1" and first.why is :narrowed
  expect second.source.paper == "y2" and second.why is :unmet(_)
  expect third.source.paper == "y3" and third.why is :narrowed
}

test "a limit narrows only if its own consent lasts to the activity" {
  (last_day, line) = each((19, cleared_by_y1), (20, awaiting_either))
  var newer = y2()
  if edit newer.says is :yearly(given) { given.until = march(last_day) }
  expect kims_line(at_a_cost_of("40.00", [y1(), newer])) == line
}

test "a limit that's set aside still narrows while a no that's set aside holds the pupil back" {
  note = filed("n2", "Pat", "2027-04-02", refusal(:everything))
  given = at_a_cost_of("40.00", [y1(), y2("2027-04-05"), note]).with_former_carer().keeping_going()
  expect outcome(given).to_mend.map(item => item.paper) == ["y2", "n2"]
  expect kims_line(given) == "{awaiting_either}, after a former carer's no in n2 (Pat, 2027-04-02)"
  expect not_enough(given) == "[{y1_is_narrowed}]"
  expect not outcome(given).requests[0].questions[0].has_earlier_refusal
  expect reasons(given)
    == ["The paper signed on 2026-09-01 {narrowed_words}.", "This needs an answer from Ann or Bob."]
}
