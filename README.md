# Cleared for the Trip

Decides which pupils have valid permission for each part of a school outing, from who signed, what
they were told and what has since changed. It gives a roster for each activity, the children who
need an alternative, and one request for each family that still owes an answer. It's a Stet
library, with a small command.

    stet build
    tmp/main example/harbor.json                              # a report to print
    tmp/main example/harbor.json --json --today 2026-11-19    # the same, for a program

[example/harbor.txt](example/harbor.txt) is that report. With no file, the command reads standard
input. It exits with 1 for mistakes in the records, which it lists in place of any decision, with 2
for a wrong option or a file that can't be read, and with 3 if its output was lost.

## The records
Start from [example/harbor.json](example/harbor.json), which uses nearly everything.

**The trip** has its `current` plan, the `earlier` ones that families were sent, and the school's
`rules`. Each of a plan's activities has an `id` that stays the same from plan to plan, one `date`,
its `kinds` and any `details`.

| Rule | What it says |
|-|-|
| `kinds` | Each kind of activity, and whether a `"yearly"` consent will do or it needs a `"slip"` |
| `leeway` | How far a detail may change without fresh consent: `"no_change"` (the default), `"any_change"`, `{"rise": 2.00}` for an amount, or `{"minutes": 30}` for a time such as 15:00 |
| `date_leeway_days` | How many days an activity may move without fresh consent (0 by default) |

**Each pupil** has a unique `id`, a `family` that's shared only with siblings, `signers` and
`papers`. A signer's `authority` is a list of spells, each `from` a day, and perhaps `until` a day or
`only` for some kinds. Both days are included. A paper has an `id`, a `signer`, the day that it was
`signed`, and what it `says`:

| `type` | What it is | Its fields |
|-|-|-|
| `slip` | A slip, or a note that gives permission | The `plan` that it answers, and the activities that it says `yes` or `no` to |
| `yearly` | A general consent | `kinds`, `from`, `until` |
| `refusal` | A note that says no | `of`, which is `"everything"`, `{"kinds": […]}` or `{"activities": […]}`, and perhaps `until`, the last day of activities that it covers. One that names an activity follows it past that day if it's postponed |
| `withdrawal` | A note that takes a refusal back | The id of that `refusal` |

[NOTES.md](NOTES.md) says how papers that disagree are settled. If a former carer's no is in the
way, the awaiting entry cites it in `earlier_refusals`, and the question has `has_earlier_refusal`.

**A no by name doesn't follow an activity to a new id,** and a note for everything or for some kinds
doesn't follow one past its `until`. Another guardian's consent can then clear the pupil, and the
secretary gets a notice. So keep an activity's id when its plan changes, and read the notices.

## The library
`cleared.clear(records, today)` returns the rosters, alternatives and requests, and notices of
refusals that had no effect. It fails with `BadRecords` if there are mistakes. It reads no files and
no clock. `cleared.report_text` writes an outcome for people. In your own Stet project, run
`stet add DIR school/cleared`, where DIR is this folder. Then:

```stet
import json
import school/cleared { Records }
import time { Date }

pub fn families_to_call(records_json: Str, today: Date) -> List<Text> {
  records = json.decode_strict<Records>(records_json)
  cleared.clear(records, today).requests.map(request => request.family)
}
```

A request is safe to send home, printed or as data, since it names only the signers whom it asks.
Its data does give papers' ids, so keep names out of those. The rest is for the school.

You can also build the records directly, from the types that [cleared.stet](cleared.stet) lists.

## What's proved, and what's tested
These are **proved** of `clear`, for all records. It always ends, and never panics.
- It accepts the records exactly when they have none of the mistakes that NOTES.md lists. So a no
  that names an unknown kind, activity or signer is always rejected. No mistake is listed twice.
- Each activity has a roster, and every pupil is on it exactly once.
- A pupil is cleared exactly when there's a valid yes and no refusal stands. A valid yes is from
  someone authorized on the day of signing. It's either a slip for an activity that hasn't since
  changed beyond the school's leeway, or a yearly consent that covers it where the school allows one.
- A pupil is refused exactly when a refusal stands that isn't open to question. A present guardian's
  is open if their own later slip would overrule it but is outdated, and they may consent today. A
  former carer's is open if anyone may consent today.
- If only former carers' noes stand, everyone who may consent today is asked. No new paper clears
  the pupil unless it's a slip that says yes.
- No yearly consent overrides a refusal. If a current guardian's last paper is a valid no, the
  pupil is refused, whatever anyone else has signed.
- If someone says no to an activity by name, for its date in any plan, then moving that date never
  clears the pupil. Only a withdrawal or a later slip can. But the signer needs some authority
  between signing and the new date, or else their no just gets a notice.
- Anyone who still has some authority can end their own earlier no, by a yes to the current plan.
- A cleared or refused entry cites every valid yes and every no that stands, and no other paper. An
  awaiting one gives a true reason for each slip or yearly consent that falls short. For an outdated
  slip, that's every change that needs fresh consent, and no others. It also cites just the former
  carers' noes that stand, and its question says whether there are any.
- Each pupil who isn't cleared for something is listed once as needing an alternative, for just
  those activities, and as refused or awaiting as on the roster. Nobody else is listed.
- No family gets two requests, or an empty one. A request asks once for each answer that's awaited
  for that family's children, from the people and for the reasons on the roster, and for nothing
  else.
- A request asks only people who may consent today, and all of them unless a present guardian's no
  stands. If they say yes as it asks, today and to the current plan, and nothing else changes, the
  pupil is cleared. If it needs an answer from each of them, none can be spared.
- There's a notice for each withdrawal that doesn't count. Unless it has been withdrawn, there's
  also one for each no that lacks authority, names a dropped activity, or has stopped covering an
  activity that's postponed past its `until`. No other paper gets one, and what a notice says is
  true. One about authority or a postponement names just the activities that it affects.

The claims' terms are in src/meaning.stet, due.stet, explanations.stet, summaries.stet,
soundness.stet and notices.stet. src/proved.stet states the harms that must never happen.

The proofs stop at the outcome that `clear` returns. These are only **tested**:
- Printing the report or JSON. Tests read both back for generated classes, and compare them with
  the outcome. They also search each request, printed and as JSON, for signers whom it doesn't ask.
- Reading JSON, finding today's date, the exit codes, and calling the library from another project.
- Which texts count as an amount or a time of day, since the claims use the same parsers as the code.
- Which mistakes are listed for rejected records, and their wording.
- That a paper with several faults gets a notice for each, and none twice.
- The order of the alternatives, requests, names and reasons, and that no activity, reason or change
  is repeated within one of their items.

These are **checked at run time**, as a record is read or built: a name isn't blank, a list of
kinds isn't empty, a leeway isn't negative, and a spell of authority or a yearly consent doesn't end
before it begins. `report_text` panics if it's given a question about an activity that its trip
doesn't have.

The tests run 10,000 pupils with ten activities. By hand, 100,000 took 2 seconds and 0.8 GB, or
2.2 GB with `--json`.
