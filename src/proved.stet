// Harms that must never happen, worded from a parent's side and not from the program's rules. Each
// file in harms/ has one subject's, and harms/lemmas/ has the steps that only help to prove them.
// This file has the terms that several subjects share.
part harms/wrong_yes, harms/noes, harms/silence, harms/limits, harms/asking, harms/typos
part harms/lemmas/silence, harms/lemmas/limits, harms/lemmas/asking, harms/lemmas/typos

import time { Date, TimeOfDay }
import ./clearance { BadRecords, Records, clear }
import ./conditions { Limit }
import ./decision { Ask, Status, decide }
import ./piles { Pile }
import ./plans { Activity, Trip }
import ./pupils { Paper, Pupil, Refusal, Slip, Statement }
import ./spec/entry_spec
import ./spec/meaning
import ./spec/mending_spec
import ./spec/mistake_spec
import ./spec/notice_spec

// A paper's conditions are in Maps, so papers that are equal needn't be identical.
spec fn is_among(papers: [Paper], paper: Paper) -> Bool {
  any each in papers { identical(each, paper) }
}

// Whether the pupil is refused, or this no is cited as a former carer's that needs a slip.
spec fn is_held_back_by(status: Status, no: Paper) -> Bool {
  status is :refused(_)
    or (status is :awaiting(waiting)
      and any source in waiting.earlier_refusals { entry_spec.cites(source, no) })
}

spec fn was_planned(trip: Trip, told: Activity) -> Bool {
  any plan in trip.earlier {
    any each in plan.activities { identical(each, told) }
  }
}

spec fn is_planned(trip: Trip, activity: Activity) -> Bool {
  trip.current.activities.first_where(each => each.id == activity.id) is some(planned)
    and identical(planned, activity)
}

// Whether this is a slip for the current plan, signed today, that says yes to the activity.
spec fn is_fresh_yes(trip: Trip, paper: Paper, activity: Activity, today: Date) -> Bool {
  paper.signed == today
    and paper.says is :slip(slip)
    and slip.plan == trip.current.id
    and slip.yes.has(activity.id)
    and not slip.no.has(activity.id)
    and meaning.meets_conditions(paper, activity)
}
