# Cleared for the Trip

Decides which pupils have valid permission for each part of a school outing, from who signed, what
they were told and what has since changed. It gives a roster for each activity, the children who
need an alternative, and one request for each family that still owes an answer. It's a Stet
library, with a small command.

    stet build
    tmp/main example/harbor.json                              # a report to print
    tmp/main example/harbor.json --json --today 2026-11-19    # the same, for a program

[example/harbor.txt](example/harbor.txt) is that report. With no file, the command reads standard
input. It exits with 1 for mistakes in the records, which it lists in place of any decision, with 2
for a wrong option or a file that can't be read, and with 3 if its output was lost.

## The records
Start from [example/harbor.json](example/harbor.json), which uses nearly everything.

**The trip** has its `current` plan, the `earlier` ones that families were sent, and the school's
`rules`. Each of a plan's activities has an `id` that stays the same from plan to plan, one `date`,
its `kinds` and any `details`.

| Rule | What it says |
|-|-|
| `kinds` | Each kind of activity, and whether a `"yearly"` consent will do or it needs a `"slip"` |
| `leeway` | How far a detail may change without fresh consent: `"no_change"` (the default), `"any_change"`, `{"rise": 2.00}` for an amount, or `{"minutes": 30}` for a time such as 15:00 |
| `date_leeway_days` | How many days an activity may move without fresh consent (0 by default) |

**Each pupil** has a unique `id`, a `family` that's shared only with siblings, `signers` and
`papers`. A signer's `authority` is a list of spells, each `from` a day, and perhaps `until` a day or
`only` for some kinds. Both days are included. A paper has an `id`, a `signer`, the day that it was
`signed`, and what it `says`:

| `type` | What it is | Its fields |
|-|-|-|
| `slip` | A slip, or a note that gives permission | The `plan` that it answers, and the activities that it says `yes` or `no` to |
| `yearly` | A general consent | `kinds`, `from`, `until` |
| `refusal` | A note that says no | `of`, which is `"everything"`, `{"kinds": […]}` or `{"activities": […]}`, and perhaps `until` |
| `withdrawal` | A note that takes a refusal back | The id of that `refusal` |

[NOTES.md](NOTES.md) says how papers that disagree are settled.

## The library
`clearance.clear(records, today)` returns the rosters, alternatives and requests, and notices of
refusals that had no effect. It fails with `BadRecords` if there are mistakes. It reads no files and
no clock. `report.text` writes an outcome for people. From a module in src/:

```stet
import json
import time { Date }
import ./clearance { Records }

pub fn families_to_call(records_json: Str, today: Date) -> List<Text> {
  records = json.decode_strict<Records>(records_json)
  clearance.clear(records, today).requests.map(request => request.family)
}
```

You can also build the records directly, from the types in src/plans.stet and src/pupils.stet.

## What's proved, and what's tested
These are **proved** of every outcome that `clear` returns. src/meaning.stet defines their terms.
- Each activity has a roster, and every pupil is on it exactly once.
- A pupil is cleared exactly when there's a valid yes and no refusal stands. A valid yes is from
  someone authorized on the day of signing. It's either a slip for an activity that hasn't since
  changed beyond the school's leeway, or a yearly consent that covers it where the school allows one.
- A pupil is marked refused only if a refusal stands, and always is if one stands that no later
  slip has said yes over.
- No yearly consent overrides a refusal. If a current guardian's last paper is a valid no, the
  pupil is refused, whatever anyone else has signed.
- A pupil who isn't cleared for an activity is listed as needing an alternative to it.
- No family gets two requests, and every awaited answer is asked of the pupil's own family.

These are only **tested**:
- That the alternatives and requests hold nothing extra, and that answering a request as it asks
  clears the child.
- Whether a pupil is refused or awaiting when the slip that said yes over a refusal isn't valid.
- The papers, reasons and changes that are given for each status, and the notices.
- Which records are rejected as mistakes, apart from a repeated pupil or a paper dated after today.
- Reading JSON, and printing the report or JSON.

The tests run 10,000 pupils with ten activities. By hand, 100,000 took 3 seconds and 0.8 GB.
