// Decides which pupils have permission for each part of a school trip. This is all that other
// projects see of the library. Each name is explained where it's declared, in src/.
pub module

import time { Date }
import ./src/alternatives
import ./src/changes
import ./src/clearance
import ./src/conditions
import ./src/consent
import ./src/decision
import ./src/mending
import ./src/mistakes
import ./src/notices
import ./src/plans
import ./src/pupils
import ./src/report
import ./src/requests
import ./src/rosters

// Returns the rosters, alternatives, requests and notices. No paper may be dated after `today`.
// With `keep_going`, a paper with a mistake doesn't reject the records. It's listed in `to_mend`
// and gives no permission, though its no still holds the pupil back.
pub fn clear(records: Records, today: Date, keep_going: Bool = false) -> Outcome fails BadRecords {
  clearance.clear(records, today, keep_going)
}

// Writes an outcome for people to read. It has to be the outcome for this trip.
pub fn report_text(trip: Trip, outcome: Outcome) -> Text { report.text(trip, outcome) }

// What goes in.
pub type Records = clearance.Records
pub type Name = plans.Name
pub type Names = plans.Names
pub type Activity = plans.Activity
pub type Plan = plans.Plan
pub type Needs = plans.Needs
pub type Amount = plans.Amount
pub type Rise = plans.Rise
pub type Span = plans.Span
pub type Leeway = plans.Leeway
pub type Rules = plans.Rules
pub type Trip = plans.Trip
pub type Pupil = pupils.Pupil
pub type Signer = pupils.Signer
pub type Authority = pupils.Authority
pub type Paper = pupils.Paper
pub type Statement = pupils.Statement
pub type Slip = pupils.Slip
pub type Yearly = pupils.Yearly
pub type Limits = conditions.Limits
pub type Limit = conditions.Limit
pub type Ceiling = conditions.Ceiling
pub type Refusal = pupils.Refusal
pub type Scope = pupils.Scope
pub type Withdrawal = pupils.Withdrawal

// What comes out.
pub type Outcome = clearance.Outcome
pub type Roster = rosters.Roster
pub type Entry = decision.Entry
pub type Alternative = alternatives.Alternative
pub type Request = requests.Request
pub type Question = requests.Question
pub type FellShort = requests.FellShort
pub type Mention = requests.Mention
pub type Status = decision.Status
pub type Source = decision.Source
pub type Cleared = decision.Cleared
pub type Refused = decision.Refused
pub type Awaiting = decision.Awaiting
pub type Ask = decision.Ask
pub type NotEnough = decision.NotEnough
pub type Terms = decision.Terms
pub type Shortfall = consent.Shortfall
pub type Outdated = consent.Outdated
pub type Unmet = consent.Unmet
pub type Condition = conditions.Condition
pub type Change = changes.Change
pub type Moved = changes.Moved
pub type NewKind = changes.NewKind
pub type ChangedDetail = changes.ChangedDetail
pub type Notice = notices.Notice
pub type Reason = notices.Reason
pub type Ignored = notices.Ignored
pub type Dropped = notices.Dropped
pub type ToMend = mending.ToMend

// Why records are rejected.
pub type BadRecords = clearance.BadRecords
pub type Mistake = mistakes.Mistake
pub type Place = mistakes.Place
pub type Fault = mistakes.Fault
