# Cleared for the Trip

Before a school outing, the secretary has a pile of *papers* from home: permission slips, yearly
consents and notes that say no. This program works out which pupils may take part in each activity.
It considers who signed each paper, what they were told, and what has changed in the plan since.

It prints a roster for each activity, a list of the children who need something else to do, and one
request for each family that still owes an answer. It's a Stet library, with a small command.

## Try it
Build the command, and run it on the example, which has four pupils and two activities:

    stet build
    tmp/main example/harbor.json --today 2026-11-19

The report begins with the rosters, where each pupil is cleared, refused or awaiting an answer:

    Harbor day, as planned in letter 2 of 2026-11-12

    ROSTER for museum on 2026-11-20 (visit, coach; cost: 5.50; teacher: Mr Shah)
      2 of 4 cleared
      cleared   Ada Okafor: s1 (Ngozi Okafor, 2026-11-03)
      AWAITING  Ben Okafor: needs an answer from Ngozi Okafor
      REFUSED   Cleo Marsh: n1 (Eli Marsh, 2026-06-15), despite y1 (Dana Marsh, 2026-09-01)
      cleared   Dev Rao: y2 (Pat Lund, 2026-09-02)

Ada is cleared by the slip s1. Ben's slip was signed by someone who isn't on his record. One of
Cleo's guardians has said no to coaches in the note n1, and the other's yearly consent doesn't
override that. Ada's slip no longer covers the boat, so her family's request says why:

    REQUEST to family Okafor
      Please answer yes or no for Harbor day, as planned in letter 2.
      May Ada Okafor take part in boat on 2026-11-20 (water; vessel: open launch; back: 15:20)?
        The paper signed on 2026-11-03 was for an earlier plan: vessel was "ferry" and is now "open launch".
        This needs an answer from Ngozi Okafor.

[example/harbor.txt](example/harbor.txt) has the whole report. It also has *notices*, under ANSWERS
THAT HAD NO EFFECT, which tell the secretary about a no or a withdrawal that didn't count.

Without `--today`, the command uses the clock's date. With `--json`, it prints the same outcome for
a program to read. With no file, it reads standard input. It exits with 1 for mistakes in the
records, which it lists in place of any decision, with 2 for a wrong option or a file that can't be
read, and with 3 if its output was lost.

## Write your own records
Start from [example/harbor.json](example/harbor.json), which uses nearly everything.

**The trip** has its `current` plan, the `earlier` ones that families were sent, and the school's
`rules`. Each of a plan's activities has an `id` that stays the same from plan to plan, one `date`,
its `kinds` and any `details`.

| Rule | What it says |
|-|-|
| `kinds` | Each kind of activity, and whether a `"yearly"` consent will do or it needs a `"slip"` |
| `leeway` | How far a detail may change without fresh consent: `"no_change"` (the default), `"any_change"`, `{"rise": 2.00}` for an amount, or `{"minutes": 30}` for a time such as 15:00 |
| `date_leeway_days` | How many days an activity may move without fresh consent (0 by default) |

**Each pupil** has a unique `id`, a `family` that's shared only with siblings, `signers` and
`papers`. A signer's `authority` is a list of spells, each `from` a day, and perhaps `until` a day
or `only` for some kinds. Both days are included. A signer who has no authority today or later is a
*former carer*, and any other is a *guardian*.

**A paper** has an `id`, a `signer`, the day that it was `signed`, and what it `says`:

| `type` | What it is | Its fields |
|-|-|-|
| `slip` | A slip, or a note that gives permission | The `plan` that it answers, and the activities that it says `yes` or `no` to, and perhaps `only_if` |
| `yearly` | A general consent | `kinds`, `from`, `until`, and perhaps `only_if` |
| `refusal` | A note that says no | `of`, which is `"everything"`, `{"kinds": […]}` or `{"activities": […]}`, and perhaps `until`, the last day of activities that it covers |
| `withdrawal` | A note that takes a refusal back | The id of that `refusal` |

[NOTES.md](NOTES.md) says how papers that disagree are settled. Two things need care:

- **When a yes is taken back, enter a `refusal`,** even if the note says "I withdraw my consent". A
  `withdrawal` that names a slip or a yearly consent is a mistake.
- **Keep an activity's id when its plan changes, and read the notices.** A no that names an activity
  follows it when it's postponed, but not to a new id. A note for everything, or for some kinds,
  stops at its `until`. In both cases another guardian's consent can then clear the pupil.

### A yes with conditions
A yearly consent may have one condition for each detail, and a slip gives them by activity:

```json
{"id": "y1", "signer": "Ann", "signed": "2026-09-01",
 "says": {"type": "yearly", "kinds": ["visit"], "from": "2026-09-01", "until": "2027-07-31",
          "only_if": {"cost": {"at_most": 10.00}, "teacher": {"is": "Ms Hill"}}}},
{"id": "s1", "signer": "Bob", "signed": "2027-03-03",
 "says": {"type": "slip", "plan": "L1", "yes": ["zoo", "lunch"],
          "only_if": {"zoo": {"back": {"by": "15:10"}}}}}
```

`at_most` is for an amount and `by` for a time, and both include their limit. `is` needs the exact
text. A condition is judged against the current plan, whatever the leeway, and is unmet if its
detail is missing or can't be measured. A yearly consent then doesn't cover the activity, and a slip
says no to it. If a change of plan is what broke the slip's conditions, its signer is asked again:

    AWAITING  Kim: needs an answer from Bob; s1 (Bob, 2027-03-03) says yes only if back is by 15:10 (now "15:20")

An unmet condition on a yearly consent that would otherwise cover the activity also *narrows* its
signer's others, of the same day or earlier, so that they don't cover it either. That isn't a no:
any slip, another signer's consent or a later one still clears the pupil.

A time doesn't say which day it's on, so a time before 06:00 never meets a `by` limit of 06:00 or
later: a return at 00:15 isn't back by 22:00. All other times, and leeway, are compared within one
day. So **a return at 06:00 or later on the next day isn't noticed.**

## Before you send a request home
Only the requests are for families. The rest of the report is for the school.

A request names the people whom it asks, and never says who signed a paper. If a condition has the
name of another of the pupil's signers, as in a former carer's `driver is "Pat"`, the request says
only that there's a condition, and doesn't repeat it. **That search has limits, so read a request
before you send it:**

- Only the whole name is found, spelled exactly as on the record. If the signer is Pat Lund, a
  condition that says "Pat" goes home.
- Only that pupil's own signers are looked for. The name of someone who is only a sibling's signer
  goes home.
- A name isn't found inside a longer word, but only an ASCII letter (A to Z, or a to z) makes a word
  longer. If the signer is Ana, "Anais" goes home, and "Anaïs" is withheld.
- The plan's details go home as they're written, and a request's data gives the ids of papers, so
  keep names out of those.

## Get rosters in spite of a mistyped paper
A mistake, such as a paper that's dated after today, usually rejects the records. With
`--keep-going`, a paper that has a mistake is *set aside* instead. Everything else comes out, the
exit code is 0, and the mistakes are listed above the first roster:

    PAPERS TO MEND
      pupil Kim, paper s1: it's dated after today

Records that can't be read, or that have any other mistake, are still rejected.

A paper that's set aside gives no permission, gets no notice and isn't mentioned in a request. The
pupil's other papers, the *sound* ones, still count. **But its no, or a slip's unmet condition,
still holds the pupil back,** wherever it might once it's mended. So a refusal of "swiming" keeps
the pupil from every activity, and the rosters cite it as it's written. A withdrawal of a yes holds
the pupil back too, and a limit on a yearly consent still narrows its signer's others.

## Call it from a program
In your own Stet project, run `stet add DIR school/cleared`, where DIR is this folder. Then:

```stet
import json
import school/cleared { Records }
import time { Date }

pub fn families_to_call(records_json: Str, today: Date) -> List<Text> {
  records = json.decode_strict<Records>(records_json)
  cleared.clear(records, today).requests.map(request => request.family)
}
```

`cleared.clear` returns the rosters, alternatives, requests and notices, and reads no files and no
clock. It fails with `BadRecords` if there are mistakes, and takes `keep_going: true` for those in
papers. `cleared.report_text` writes an outcome for people.

You can also build the records directly, from the types that [cleared.stet](cleared.stet) lists.
There a limit is `:at_most(Ceiling { amount: 10.00 })`, `:by(time_of_day)` or `:exactly("Ms Hill")`.

The outcome has the same fields in the library and in JSON. These are the less obvious ones. In
them, a condition is its `detail`, its `limit` and what the plan says `now`.

| Where | What it gives |
|-|-|
| `to_mend` | The `pupil`, `paper` and `message` of each mistake in a paper that's set aside. JSON leaves it out if it's empty |
| An entry's `conditions` | A `source` and its `only_if`, for each paper with conditions that clears the pupil. If the pupil isn't cleared, it has the unmet ones of each slip whose no stands. JSON leaves it out if it's empty |
| `earlier_refusals`, in an awaiting entry | Each former carer's no that's in the way. The family's question has only `has_earlier_refusal` |
| The reason `unmet`, in `not_enough` | The unmet `conditions`, and the `changes` if the slip is outdated too |
| `has_withheld_condition`, beside that reason in a request | That a condition is left out, because it names a signer who isn't asked. JSON leaves it out if it's false |
| The reason `narrowed`, in `not_enough` | That a yearly consent is narrowed. It doesn't say by which paper |
| The notice `conditions_on_dropped_activity` | The `activity` that has left the plan |

## What's proved, and what's only tested
The compiler **proves** these things of the outcome that `clear` returns without `keep_going`, for
all records. A no *stands* if its signer had authority, it covers the activity, and it hasn't been
withdrawn or overruled by a later slip. NOTES.md has the exact rules.

- `clear` always ends, and never panics. It accepts the records exactly when they have none of the
  mistakes that NOTES.md lists.
- Every pupil is on each activity's roster exactly once.
- A pupil is cleared exactly when there's a valid yes and no refusal stands. A valid yes is from
  someone who had authority on the day of signing, still covers the activity as it's now planned,
  has no unmet condition and isn't narrowed. No yearly consent overrides a no that stands.
- A pupil is refused exactly when a no stands that nobody can be asked about.
- A cleared or refused entry cites every valid yes and every no that stands. An awaiting one gives a
  true reason for each slip or yearly consent that falls short.
- The list of alternatives has just the pupils who aren't cleared, for just those activities.
- A family gets at most one request. It asks once for each answer that's awaited, and asks only
  people who may consent today.
- If the people who are asked sign a slip today with a plain yes to the current plan, and nothing
  else changes, the pupil is cleared.
- Adding a condition never clears a pupil who wasn't cleared.
- A paper gets a notice exactly when NOTES.md says that it should, and what the notice says is true.

With `keep_going`, it proves these:

- The records are accepted exactly when any mistakes are all in papers, and just those papers are
  listed for mending. If there are no mistakes, the outcome is the same as without `keep_going`.
- A pupil is cleared exactly when their sound papers clear them, unless a limit that's set aside
  narrows the consent, or a no that's set aside might stand in one of the ways that NOTES.md lists.
- One pupil's papers never change another's entry.
- `clear` still ends and never panics, and every pupil is on each roster once. The alternatives,
  requests and notices are as above, but a request or a notice is only ever about sound papers.

The proofs take the records as they're typed. They don't catch a typo that isn't a listed mistake,
such as Ann's no entered under Bob's name. The exact statements, and some narrower ones, are in
[src/harms](src/harms) and on `clear` in [src/clearance.stet](src/clearance.stet).

These things are **only tested**:

- Reading JSON, finding today's date, printing the report or JSON, the command's options and exit
  codes, and calling the library from another project.
- Which texts count as an amount or a time, and finding a signer's name in a condition. The proofs
  use the program's own code for those.
- Just which mistakes are listed, and their wording.
- That answering a request clears the pupil, and that adding a condition clears nobody, while one of
  the pupil's papers is set aside.
- That a paper with several faults gets a notice for each, the order of the alternatives, requests,
  names, reasons and papers to mend, and that no activity, reason, change, condition or notice is
  repeated.

Some things are **checked as the program runs**. A record is rejected as it's read if a name is
blank, a list of kinds is empty, a leeway is negative, or a spell of authority or a yearly consent
ends before it begins. `report_text` panics if a question is about an activity that its trip lacks.

The tests run 10,000 pupils with ten activities. By hand, 100,000 took about 2 seconds and 1.2 GB,
or 3.5 seconds and 3 GB with `--json`.
