import ./clearance { Records }
import ./pupils { Authority, Paper, Pupil, Signer }
import ./samples {
  march, no, paper, park, pool, pupil_with, refusal, trip_with, with_detail, withdrawal, yearly,
  yes,
}

fn lines(planned: Activity, take pupil: Pupil) -> List<Text> {
  records = Records { trip: trip_with([planned]), pupils: [pupil] }
  text(records.trip, clearance.clear(records, march(19))).lines().map(line => Text(line.trim()))
}

fn has_line(planned: Activity, take papers: List<Paper>, line: Str) -> Bool {
  lines(planned, pupil_with(papers)).has(line)
}

test "a request spells out each change that needs consent" {
  var planned = Activity { ..park(), kinds: ["walk", "coach"], date: march(21) }
  planned = with_detail(with_detail(planned, "lunch", "cafe"), "cost", "6.00")
  expect has_line(
    planned,
    [paper("Ann", 2, yes("first", ["park"]))],
    "The paper signed on 2027-03-02 was for an earlier plan: "
      + "the date was 2027-03-20 and is now 2027-03-21; it now involves coach; "
      + `lunch was not stated and is now "cafe".`,
  )
}

test "a request says why any other paper falls short" {
  (planned, says, why) = each(
    (Activity { ..park(), id: "zoo" }, yes("first", []), "was for a plan that didn't include this"),
    (park(), yes("first", ["pool"]), "doesn't say yes to this"),
    (pool(), yearly(["coach"]), "is a yearly consent, and the school needs a slip for this"),
    (park(), yearly(["coach"]), "is a yearly consent that doesn't cover all that this involves"),
    (park(), yearly(["walk"], 1, 19), "is a yearly consent that doesn't cover this date"),
  )

  expect has_line(planned, [paper("Ann", 2, says)], "The paper signed on 2027-03-02 {why}.")
}

test "a request says whether one answer will do, or each is needed, or nobody can give one" {
  expect has_line(pool(), [], "This needs an answer from Ann or Bob.")

  papers: List<Paper> = [
    paper("Ann", 2, no("first", ["pool"])),
    paper("Bob", 2, no("first", ["pool"])),
    paper("Ann", 3, yes("first", ["pool"])),
    paper("Bob", 3, yes("first", ["pool"])),
  ]

  expect has_line(
    with_detail(pool(), "depth", "3m"),
    papers,
    "This needs an answer from Ann and Bob.",
  )
  expect lines(pool(), Pupil { ..pupil_with([]), signers: [] })
    .has("This needs an authorized signer, and nobody on record may consent to this today.")
}

// A spell of authority near today, the 19th, which may be too limited for the pool.
type NearDay = Int where 17 <= it <= 21
data Spell { one_end: NearDay, other_end: NearDay, is_limited: Bool }

fn Spell.authority(self) -> Authority {
  Authority {
    from: march(min(@one_end, @other_end)),
    until: march(max(@one_end, @other_end)),
    only: if @is_limited { ["walk"] } else { none },
  }
}

test "whatever the reason that nobody can be asked, what's printed is true" (spells: List<Spell>) {
  signers = [Signer { name: "Ann", authority: spells.map(spell => spell.authority()) }]
  may_consent = spells.any(spell => {
    not spell.is_limited
      and min(spell.one_end, spell.other_end) <= 19 <= max(spell.one_end, spell.other_end)
  })

  words = if may_consent {
    "needs an answer from Ann"
  } else {
    "needs an authorized signer, and nobody on record may consent to this today"
  }

  printed = lines(pool(), Pupil { ..pupil_with([]), signers })
  expect printed.has("AWAITING  Kim: {words}") and printed.last() == "This {words}."
}

test "papers that had no effect are explained" {
  papers = [paper("Bob", 2, refusal(:activities(["pool"]))), paper("Ann", 3, withdrawal("Bob2"))]
  expect has_line(
    park(),
    papers,
    each(
      "Kim: Bob2 (Bob, 2027-03-02) says no to pool, which has left the plan",
      "Kim: Ann3 (Ann, 2027-03-03) withdraws a refusal, which only its signer may do, with authority",
    ),
  )
}

test "a no that counts on the trip's second day is only said not to count on its first" {
  var pupil = pupil_with([paper("Fay", 2, refusal(:everything))])
  pupil.signers.push(Signer { name: "Fay", authority: [Authority { from: march(21) }] })
  trip = trip_with([park(), Activity { ..pool(), date: march(21) }])
  printed = text(trip, clearance.clear(Records { trip, pupils: [pupil] }, march(19)))
  expect printed.contains("REFUSED   Kim: Fay2 (Fay, 2027-03-02)\n")
  expect printed.contains(
    "\nANSWERS THAT HAD NO EFFECT\n"
      + "  Kim: Fay2 (Fay, 2027-03-02) says no to park, but its signer had no authority\n"
  )
}

test "a name can't forge a line" {
  forger = Pupil { ..pupil_with([]), id: "Kim\n  cleared   Max" }
  expect not lines(park(), forger).any(line => line.starts_with("cleared"))
}

test "a pupil who is refused one activity and awaited for another is listed for both" {
  pupil = pupil_with([paper("Bob", 2, no("first", ["pool"]))])
  records = Records { trip: trip_with([park(), pool()]), pupils: [pupil] }
  expect text(records.trip, clearance.clear(records, march(19)))
    .contains("\nNEEDING AN ALTERNATIVE\n  Kim: pool; park unless an answer comes\n\n")
}

test "a refused line cites every no, and every yes that they outweigh" {
  noes: List<Paper> = [
    paper("Ann", 4, no("first", ["park"])),
    paper("Bob", 5, no("first", ["park"])),
  ]
  yeses: List<Paper> = [paper("Ann", 2, yearly(["walk"])), paper("Dan", 3, yearly(["walk"]))]
  line = "REFUSED   Kim: Ann4 (Ann, 2027-03-04) and Bob5 (Bob, 2027-03-05)"
  expect has_line(park(), noes, line)
  expect has_line(
    park(),
    yeses + noes,
    line + ", despite Ann2 (Ann, 2027-03-02) and Dan3 (Dan, 2027-03-03)",
  )
}
