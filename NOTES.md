# Notes

## Rules that must always hold
1. My child goes only if someone said yes who had the right to, on the day that they signed.
2. My yes counts only for what I was told. If the plan has since changed in a way that the school
   says needs fresh consent, my slip no longer clears my child.
3. My no stands. Another guardian's general consent never overrides it.
4. Every pupil is on each activity's roster exactly once: cleared, refused or awaiting an answer.
5. A child with a valid yes, and no refusal that stands, isn't left behind.
6. Every child who isn't cleared for something is on the list of those who need an alternative.
7. My family gets at most one request. It asks for every answer that's missing, and nothing else.
8. If I said no to an activity by name, moving its date never sends my child.
9. If a former carer's no is all that keeps my child behind and I may consent, I'm asked, and only a
   slip clears my child.
10. A request, printed or as data, never says who signed a paper. It withholds a condition in which
    it finds the name of one of that pupil's signers whom it doesn't ask. README.md says which names
    are found.
11. While I'm a guardian and my slip's condition is unmet, only a yes of mine on another slip lets
    my child go.
12. Adding a condition never clears a child who would otherwise stay behind.
13. With `--keep-going`, a mistake in another child's paper never changes my child's entry on a
    roster.
14. Every paper that's set aside is listed for mending, and no other paper is.
15. If the records have no mistakes, `--keep-going` changes no answer.
16. My older yearly consent never sends my child past a limit on my newer one for that activity.
17. My set-aside no, or withdrawal of a yes, holds my child back wherever it might once it's mended.
18. If only a change of plan has undone my exception to my own no, and I may consent today, I'm
    asked. There are three exceptions, and in each my child is refused: my no is set aside; I said
    yes to a day after my note's `until`, and the activity has moved to a day within it; or another
    no leaves my child refused anyway.

## Other rules
README.md gives the rest, and says what a guardian, a former carer and a sound paper are.

### A yes
- One guardian's consent is enough, if nobody's refusal stands. One paper has to cover all of an
  activity's kinds, and so does one spell of its signer's authority.
- A consent outlives its signer's authority. It even outlives their own no, if they had no authority
  by then.
- A slip is compared with the plan that it answers, so small changes add up, and signing an old
  letter late doesn't make it current.
- Adding or dropping a detail is a change. So is a value that can't be measured against its leeway,
  such as "free" to "1.00". Gaining a kind always needs fresh consent, and losing one never does.
- A change of plan undoes a yearly consent only if the activity's new date or kinds fall outside it,
  one of its conditions is unmet, or it's narrowed. So it can clear a pupil whose slip is outdated.
- A paper whose conditions are all met counts as it would without them, so a slip can still be
  outdated.
- A limit narrows only if its signer's no would count. So any authority will do, even if it's too
  limited to consent, but a limit that's signed after all of it has ended narrows nothing.

### A no
- A no counts if its signer has any authority, however limited, at some time from its signing to the
  activity. So it doesn't count, even by name, if the activity is brought forward to before that
  authority begins. Rules 8, 11 and 16 are for someone whose no counts on the new date.
- No change of plan makes a no outdated, while it still covers the activity. A note that names an
  activity covers it on any date, if its `until` reaches that activity's date in any plan.
- A slip with an unmet condition says no to that activity in place of yes, and every rule for a no
  applies to it.
- A yes and a no from the same day, or on the same slip, are a no, except for a condition that has
  lapsed.
- Another guardian's slip never overrides a guardian's no. The pupil is refused, and the roster
  shows the disagreement.
- A former carer's no stands until a guardian signs a slip for the activity after that carer's
  authority has ended for good.
- Only a refusal note can be withdrawn, by its own signer, while they have authority. That isn't a
  yes, but it lets one count, even an earlier one.

### An exception to one's own no
- A signer's later slip makes an exception to their own no, for the activities that it says yes to,
  if the no covered them as that slip's plan described them. Any authority on the day of signing is
  enough. The slip may answer an old letter, if the plan has stayed within its leeway. A yearly
  consent makes no exception.
- A yes to a day after a note's `until` is no exception for a day within it, even if the note names
  the activity. The pupil is refused until that signer says yes to the new day, or withdraws the
  note.
- A slip's conditions have *lapsed* if each unmet one was met in the plan that the slip answers, and
  the slip doesn't also list the activity under `no`. Its signer's yes to the current plan can then
  end its no even on the same day.
- A guardian's no is *open to question* if it's a condition that has lapsed, or if the slip that
  made an exception to it has lapsed or become outdated.

### Who is asked
- For a no that's open to question, its signer is asked, and nobody else's answer will do. If they
  can't consent to the activity today, the pupil is refused. Any other no of a guardian's leaves the
  pupil refused too, and a family isn't asked about an activity that's refused.
- For a former carer's no, any of those who may consent today can answer, and the pupil is refused
  if there are none. If a guardian has to answer for their own no, only they are asked, since their
  slip settles both.
- If no refusal stands, everyone who may consent today is asked. If nobody may, the family still
  gets a request, which says so.

### What's reported
- A narrowed consent isn't a valid yes, so no cleared or refused entry cites it. Its reason is
  `narrowed` only if nothing else is wrong with it.
- Whoever is asked, an awaiting entry cites each former carer's no that stands. The question that
  goes home says that an earlier refusal is on file, but not whose.
- A request gives the date of each slip or yearly consent that wasn't enough, and why. That includes
  an outdated slip's changes, and the unmet conditions of a paper that would otherwise be a valid or
  an outdated yes.
- A withdrawal that doesn't count gets a notice. Unless it has been withdrawn, so does a no that
  lacks authority, or that names an activity that has left the plan. So do a slip's conditions on
  such an activity, unless the slip already gets one for a no to it.
- If a note for everything, or for some kinds, covered activities in an earlier plan, and would now
  but for its `until`, one notice names them, unless it's withdrawn. That's so even if its signer
  had no authority, or has since said yes on a slip.

### The records
- These are mistakes: a repeated id or signer; a kind, plan, activity or refusal that doesn't exist;
  a no, or a slip with conditions, from someone who isn't among the pupil's signers; a paper or plan
  dated after today; an earlier plan issued after the current one; a slip older than its plan; a
  withdrawal older than its refusal; a paper that ends before it was signed; and conditions for an
  activity that the slip doesn't say yes to. Identical mistakes are listed once.
- Names and ids have to match exactly, including their case. Repeating a name in a list of kinds or
  activities changes no decision, and an empty set of conditions is the same as none.
- An amount is digits with at most two after the point, and perhaps a minus sign. So "1.200" and
  "+4.00" can't be measured. A time is HH:MM on the 24-hour clock, and may have seconds. A limit
  that isn't an amount or a time is rejected as it's read.
- Activities are decided separately, and one whose day has passed is treated like any other.

### Papers that are set aside
- Two papers with one id are the pupil's mistake, so they reject the records even with
  `--keep-going`. Whenever records are rejected, the papers' mistakes are listed too.
- A paper that's set aside makes no exception and withdraws nothing. A request doesn't mention it
  even as an earlier refusal.
- For rule 17, only what a mistake puts in doubt is read more widely:
  - A no to an unknown kind or activity may be to any activity by name, so it follows one that's
    postponed past its `until`. A slip's conditions may be on any activity too, if they're on an
    unknown one, or on one that it doesn't say yes to.
  - A paper dated after today, or a slip older than its plan, may be from any day up to today.
  - A note that ends before it was signed may be from any earlier day, and may end on any day.
  - A no from someone who isn't among the signers may be any guardian's, so nothing ends it.
- A withdrawal that names one of the pupil's slips or yearly consents, even another signer's or one
  that's set aside, counts as a set-aside note in which its signer refuses everything, with no
  `until`. So their slip of a later day overrules it, even the slip that it names. Any other
  mistyped withdrawal does nothing.
- In other ways a no that's set aside is ordinary: it needs authority, and a sound paper can
  overrule it, or withdraw it if it's a refusal note. A withdrawal isn't set aside just because the
  note that it names is.
- Only a former carer's no that's set aside is asked about. Anyone else's is never open to question,
  even for a condition that has lapsed, so the pupil is refused.
- A yearly consent that's set aside narrows all of its signer's others wherever its condition is
  unmet, whatever its kinds and dates. The request then says `narrowed`, but doesn't give the limit.
