# Cleared for the Trip

Decides which pupils have valid permission for each part of a school outing, from who signed, what
they were told and what has since changed. It gives a roster for each activity, the children who
need an alternative, and one request for each family that still owes an answer. It's a Stet
library, with a small command.

    stet build
    tmp/main example/harbor.json                              # a report to print
    tmp/main example/harbor.json --json --today 2026-11-19    # the same, for a program
    tmp/main example/harbor.json --keep-going                 # in spite of a mistyped paper

[example/harbor.txt](example/harbor.txt) is that report. With no file, the command reads standard
input. It exits with 1 for mistakes in the records, which it lists in place of any decision, with 2
for a wrong option or a file that can't be read, and with 3 if its output was lost.

## Before you send a request home
Only the requests are for families. The rest of the report is for the school.

A request names the people whom it asks, and never says who signed a paper. If a condition has the
name of another of the pupil's signers, as in a former carer's `driver is "Pat"`, the request says
only that there's a condition, and doesn't repeat it. **That search has limits, so read a request
before you send it:**

- Only the whole name is found, spelled exactly as on the record. If the signer is Pat Lund, a
  condition that says "Pat" goes home.
- Only that pupil's own signers are looked for. The name of someone who is only a sibling's signer
  goes home.
- A name isn't found inside a longer word, but only an ASCII letter (A to Z, or a to z) makes a word
  longer. If the signer is Ana, "Anais" goes home, and "Anaïs" is withheld.
- The plan's details go home as they're written, and a request's data gives the ids of papers, so
  keep names out of those.

## Rosters in spite of a mistyped paper
With `--keep-going`, a paper that has a mistake is set aside. Everything else comes out, the exit
code is 0, and the mistakes are listed above the first roster:

    PAPERS TO MEND
      pupil Kim, paper s1: it's dated after today

JSON gives them as `to_mend`, each with its `pupil`, `paper` and `message`, and leaves that out if
there are none. Records that can't be read, or that have any other mistake, are still rejected.

A paper that's set aside gives no permission, gets no notice and isn't mentioned in a request. The
pupil's other papers still count. **But its no, or a slip's unmet condition, still holds the pupil
back,** wherever it might once it's mended. So a refusal of "swiming" keeps the pupil from every
activity, and the rosters cite it. A withdrawal that names a slip or a yearly consent counts as its
signer's refusal of everything, until it's mended. A yearly consent that's set aside still narrows
its signer's others, wherever its condition is unmet. [NOTES.md](NOTES.md) has the details.

## The records
Start from [example/harbor.json](example/harbor.json), which uses nearly everything.

**The trip** has its `current` plan, the `earlier` ones that families were sent, and the school's
`rules`. Each of a plan's activities has an `id` that stays the same from plan to plan, one `date`,
its `kinds` and any `details`.

| Rule | What it says |
|-|-|
| `kinds` | Each kind of activity, and whether a `"yearly"` consent will do or it needs a `"slip"` |
| `leeway` | How far a detail may change without fresh consent: `"no_change"` (the default), `"any_change"`, `{"rise": 2.00}` for an amount, or `{"minutes": 30}` for a time such as 15:00 |
| `date_leeway_days` | How many days an activity may move without fresh consent (0 by default) |

**Each pupil** has a unique `id`, a `family` that's shared only with siblings, `signers` and
`papers`. A signer's `authority` is a list of spells, each `from` a day, and perhaps `until` a day
or `only` for some kinds. Both days are included. A paper has an `id`, a `signer`, the day that it
was `signed`, and what it `says`:

| `type` | What it is | Its fields |
|-|-|-|
| `slip` | A slip, or a note that gives permission | The `plan` that it answers, and the activities that it says `yes` or `no` to, and perhaps `only_if` |
| `yearly` | A general consent | `kinds`, `from`, `until`, and perhaps `only_if` |
| `refusal` | A note that says no | `of`, which is `"everything"`, `{"kinds": […]}` or `{"activities": […]}`, and perhaps `until`, the last day of activities that it covers. One that names an activity follows it past that day if it's postponed |
| `withdrawal` | A note that takes a refusal back | The id of that `refusal` |

**When a yes is taken back, enter a `refusal`,** even if the note says "I withdraw my consent". A
`withdrawal` that names a slip or a yearly consent is a mistake.

[NOTES.md](NOTES.md) says how papers that disagree are settled. If a former carer's no is in the
way, the awaiting entry cites it in `earlier_refusals`, and the question has `has_earlier_refusal`.

**A no by name doesn't follow an activity to a new id,** and a note for everything or for some kinds
doesn't follow one past its `until`. Another guardian's consent can then clear the pupil, and the
secretary gets a notice. So keep an activity's id when its plan changes, and read the notices.

### A yes with conditions
A yearly consent may have one condition for each detail, and a slip gives them by activity:

```json
{"id": "y1", "signer": "Ann", "signed": "2026-09-01",
 "says": {"type": "yearly", "kinds": ["visit"], "from": "2026-09-01", "until": "2027-07-31",
          "only_if": {"cost": {"at_most": 10.00}, "teacher": {"is": "Ms Hill"}}}},
{"id": "s1", "signer": "Bob", "signed": "2027-03-03",
 "says": {"type": "slip", "plan": "L1", "yes": ["zoo", "lunch"],
          "only_if": {"zoo": {"back": {"by": "15:10"}}}}}
```

`at_most` is for an amount and `by` for a time, and both include their limit. `is` needs the exact
text. A condition is judged against the current plan, whatever the leeway, and is unmet if its
detail is missing or can't be measured. A yearly consent then doesn't cover the activity, and a slip
says no to it. If a change of plan is what broke the slip's conditions, its signer is asked again:

    AWAITING  Kim: needs an answer from Bob; s1 (Bob, 2027-03-03) says yes only if back is by 15:10 (now "15:20")

An unmet condition on a yearly consent that would otherwise cover the activity also *narrows* its
signer's others, of the same day or earlier, so that they don't cover it either. That isn't a no:
any slip, or another signer's consent, still clears the pupil.

A time doesn't say which day it's on, so a time before 06:00 never meets a `by` limit of 06:00 or
later: a return at 00:15 isn't back by 22:00. All other times, and leeway, are compared within one
day. So **a return at 06:00 or later on the next day isn't noticed.**

In JSON and the library, a condition is its `detail`, its `limit` and what the plan says `now`.

| Where | What it gives |
|-|-|
| An entry's `conditions` | A `source` and its `only_if`, for each paper with conditions that clears the pupil. If the pupil isn't cleared, it has the unmet ones of each slip whose no stands. JSON leaves it out if it's empty |
| The reason `unmet`, in `not_enough` | The unmet `conditions`, and the `changes` if the slip is outdated too |
| `has_withheld_condition`, beside that reason in a request | That a condition is left out, because it names a signer who isn't asked. JSON leaves it out if it's false |
| The reason `narrowed`, in `not_enough` | That a yearly consent is narrowed. It doesn't say by which paper |
| The notice `conditions_on_dropped_activity` | The `activity` that has left the plan |

## The library
`cleared.clear(records, today)` returns the rosters, alternatives and requests, and notices of
papers that had no effect. It fails with `BadRecords` if there are mistakes. With
`keep_going: true`, those in papers go in the outcome's `to_mend` instead. It reads no files and no
clock. `cleared.report_text` writes an outcome for people. In your own Stet project, run
`stet add DIR school/cleared`, where DIR is this folder. Then:

```stet
import json
import school/cleared { Records }
import time { Date }

pub fn families_to_call(records_json: Str, today: Date) -> List<Text> {
  records = json.decode_strict<Records>(records_json)
  cleared.clear(records, today).requests.map(request => request.family)
}
```

You can also build the records directly, from the types that [cleared.stet](cleared.stet) lists.
There a limit is `:at_most(Ceiling { amount: 10.00 })`, `:by(time_of_day)` or `:exactly("Ms Hill")`.

## What's proved, and what's tested
Here a no *stands* if its signer had authority, it covers the activity, and it hasn't been withdrawn
or overruled by a later slip. A *former carer* has no authority today or later, and any other signer
is a *guardian*. A slip's conditions have *lapsed* if the plan that it answers met each one that's
now unmet. [NOTES.md](NOTES.md) has the details, and lists what counts as a *mistake*.

The proofs take the records as they're typed. They don't catch a typo that isn't on that list, such
as Ann's no entered under Bob's name, or an `until` that's a day too early.

These are **proved** of `clear` without `keep_going`, for all records. It always ends, and never
panics.

**Who goes**
- The records are accepted exactly when they have no mistakes. So a no that names an unknown kind,
  activity or signer is always rejected. No mistake is listed twice.
- Each activity has a roster, and every pupil is on it exactly once.
- A pupil is cleared exactly when there's a valid yes and no refusal stands. A valid yes is from
  someone authorized on the day of signing, and its conditions on that activity are all met. It's
  either a slip for an activity that hasn't since changed beyond the school's leeway, or a yearly
  consent that covers the activity and isn't narrowed, where the school allows one.
- If an activity is past a limit on a yearly consent that would otherwise cover it, the pupil is
  cleared only by a slip, by someone else's consent, or by one that's signed on a later day. That's
  for a signer whose no would count.
- A pupil is refused exactly when a no stands that nobody can be asked about. Anyone who may consent
  today can be asked about a former carer's no. A guardian who may consent today can be asked about
  their own, if it's a condition that has lapsed, or if they overruled it on a slip that's now
  outdated or has lapsed. Any authority on the day of that slip is enough.

**A no**
- No yearly consent overrides a no that stands. If a guardian's last paper is a no that counts, and
  not a condition that has lapsed, the pupil is refused, whatever anyone else has signed.
- If a guardian's yes of a later day ended their own no, under the plan that it answers, and a
  change of plan has undone that, they're asked. They have to be able to consent today, and no other
  no may leave the pupil refused. One change is left out: they aren't asked if they said yes to a
  day after their note's `until`, and the activity then moves to a day within it.
- If only former carers' noes stand, everyone who may consent today is asked. Of the papers signed
  from today on, only a slip that says yes can clear the pupil.
- Moving an activity's date never ends a no that names it and covered it in some plan. Only a
  withdrawal or a later slip can. But if the signer has no authority between signing and the new
  date, their no just gets a notice.
- Anyone with some authority today can end their own no of an earlier day, by a slip that says yes
  to the current plan.
- A slip with an unmet condition is a no. If that's a guardian's and it counts, the pupil is cleared
  only if that guardian says yes on another slip, of the same day or later.
- A return from 06:00 on the activity's day until 05:59 on the next meets a `by` limit of 06:00 or
  later exactly when it's really no later than that limit.
- Adding conditions to any papers never clears a pupil who wasn't cleared.

**What the school and the families are told**
- A cleared or refused entry cites every valid yes and every no that stands, and no other paper.
- An awaiting entry gives a true reason for each slip or yearly consent that falls short. For an
  outdated slip, that's just the changes that need fresh consent. For a yes that fails on its
  conditions, it's just the unmet ones, and any such changes. The entry also cites just the former
  carers' noes that stand, and its question says whether there are any.
- A cleared entry gives just the conditions of the papers that it cites. Any other entry gives just
  the unmet conditions of the slips whose noes stand.
- Each pupil who isn't cleared for something is listed once as needing an alternative, for just
  those activities, and as refused or awaiting as on the roster. Nobody else is listed.
- No family gets two requests, or an empty one. A request asks once for each answer that's awaited
  for that family's children, from the people and for the reasons on the roster, and for nothing
  else. It leaves out just the conditions that are found to name a signer who isn't asked.
- A request asks only people who may consent today, and all of them unless a guardian's no stands.
  If it needs an answer from each of them, none can be spared.
- Answering as asked clears the pupil, if nothing else changes. The answer is a slip, signed today,
  that says yes to the current plan and has no unmet condition.
- There's a notice for each withdrawal that doesn't count. Unless it has been withdrawn, there's
  also one for each no that lacks authority, names a dropped activity, or has stopped covering an
  activity that's postponed past its `until`, and for each slip with conditions on a dropped
  activity. No other paper gets one, and what a notice says is true. One about authority or a
  postponement names just the activities that it affects.

These are **proved** of keeping going, which also always ends and never panics. A *sound* paper is
one with no mistake.
- The records are accepted exactly when any mistakes are all in papers. Two papers with one id count
  as the pupil's mistake, so they still reject the records.
- If there are no mistakes, the outcome is the same as without `keep_going`. If the records are
  rejected, the mistakes that are listed are the same too.
- Every paper that has a mistake is listed for mending, and no other paper is.
- Every pupil is on each roster, and their entry doesn't depend on any other pupil's papers.
- A pupil's sound papers decide their entry by the rules above, with two exceptions. The first is
  a no that's set aside, and might stand once it's mended, in one of the ways that NOTES.md lists.
  Then the entry cites that no, and the pupil isn't cleared.
- A pupil who is held back like that is awaiting an answer if all such noes are former carers',
  someone may consent today, and the sound papers don't leave them refused. Otherwise they're
  refused.
- The second is an unmet condition on a yearly consent that's set aside. It narrows all of that
  signer's others, so the pupil is cleared only by a slip, or by someone else's consent.
- So nobody goes without a valid yes on a sound paper. A mistyped paper that has no refusal or
  condition in it, and doesn't withdraw a yes, never stops a pupil whom the sound papers clear.
- A note with an unknown kind or activity keeps the pupil behind wherever it would if it refused
  anything else with the same `until`, even an activity by name that's since been postponed.
- A withdrawal that names a yes keeps the pupil behind wherever its signer's refusal would, if that
  had the same day and no `until`.
- A guardian's no keeps the pupil behind even if its day of signing is wrong, or if it names a plan,
  signer, kind or activity that doesn't exist. That's for a guardian whose authority begins by the
  day of the activity and has no end, and who hasn't withdrawn anything or said yes to that activity
  on another slip. A note's `until`, if it has one, has to reach the activity.
- The alternatives and requests follow the rosters, as above. Requests and notices are only ever
  about sound papers.

The claims' terms are in src/spec. src/harms states the harms
that must never happen.

The proofs stop at the outcome that `clear` returns. These are only **tested**:
- Printing the report or JSON. Tests read both back for generated classes, and compare them with
  the outcome. They also search each request, printed and as JSON, for signers whom it doesn't ask.
- Reading JSON, finding today's date, the exit codes, and calling the library from another project.
- Which texts count as an amount or a time of day, since the claims use the same parsers as the
  code.
- Finding a signer's name in a condition, for the same reason.
- Which mistakes are listed for rejected records, and their wording.
- Passing on the choice to keep going, and the wording and order of the papers to mend.
- While a paper is set aside: that the sound ones still get their notices, that answering a request
  clears the pupil, and that adding a condition clears nobody. So is the rest of an entry that its
  no holds back: the other papers that it cites, and the conditions that it shows.
- That a paper with several faults gets a notice for each, and none twice.
- The order of the alternatives, requests, names and reasons, and that no activity, reason, change
  or condition is repeated within one of their items.

These are **checked at run time**, as a record is read or built: a name isn't blank, a list of
kinds isn't empty, a leeway isn't negative, and a spell of authority or a yearly consent doesn't end
before it begins. `report_text` panics if it's given a question about an activity that its trip
doesn't have.

The tests run 10,000 pupils with ten activities. By hand, 100,000 took 2 seconds and 0.9 GB, or
2.2 GB with `--json`. With conditions on half of the slips, that was 4 seconds and 1.2 GB, or 3 GB.
Keeping going past 20,000 mistyped papers in those took about as long, and 1.3 GB for the report.
