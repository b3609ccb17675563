# Notes

## Rules that must always hold
1. My child goes only if someone said yes who had the right to, on the day that they signed.
2. My yes counts only for what I was told. If the plan has since changed in a way that the school
   says needs fresh consent, my slip no longer clears my child.
3. My no stands. Another guardian's general consent never overrides it.
4. Every pupil is on each activity's roster exactly once: cleared, refused or awaiting an answer.
5. A child with a valid yes, and no refusal that stands, isn't left behind.
6. Every child who isn't cleared for something is on the list of those who need an alternative.
7. My family gets at most one request. It asks for every answer that's missing, and nothing else.
8. If I said no to an activity by name, moving its date never sends my child.
9. If a former carer's no is all that keeps my child behind and I may consent, I'm asked, and only a
   slip clears my child.
10. A request, printed or as data, never says who signed a paper. It withholds a condition in which
    it finds the name of one of that pupil's signers whom it doesn't ask. README.md says which names
    are found.
11. While I'm a guardian and my slip's condition is unmet, only a yes of mine on another slip lets
    my child go.
12. Adding a condition never clears a child who would otherwise stay behind.
13. With `--keep-going`, a mistake in another child's paper never changes my child's entry on a
    roster.
14. Every paper that's set aside is listed for mending, and no other paper is.
15. If the records have no mistakes, `--keep-going` changes no answer.
16. My older yearly consent never sends my child past a limit on my newer one for that activity.
17. My set-aside no, or withdrawal of a yes, holds my child back wherever it might once it's mended.
18. If only a change of plan has undone my exception to my own no, and I may consent today, I'm
    asked. There are three exceptions, and in each my child is refused: my no is set aside; I said
    yes to a day after my note's `until`, and the activity has moved to a day within it; or another
    no leaves my child refused anyway.

## Other rules
- One guardian's consent is enough, if nobody's refusal stands.
- Another guardian's slip never overrides a present guardian's no. The pupil is refused, and the
  roster shows the disagreement.
- A consent outlives its signer's authority, since only the day of signing matters. It even outlives
  their own no, if they had no authority by then, though that gets a notice.
- A change of plan undoes a yearly consent only if the activity's new date or kinds fall outside it,
  one of its conditions is unmet, or it's narrowed. So it can clear a pupil whose slip is outdated.
- A no by name doesn't follow an activity to a new id. It gets a notice.
- A signer's late yes to an old letter overrules their own no to the current one, if the plan has
  stayed within its leeway. Otherwise they're asked again.
- A slip is compared with the plan that it answers, so small changes add up, and signing an old
  letter late doesn't make it current.
- Adding or dropping a detail is a change. So is a value that can't be measured against its leeway,
  such as "free" to "1.00". Gaining a kind always needs fresh consent, and losing one never does.
- An amount is digits with at most two after the point, and perhaps a minus sign. So "1.200" and
  "+4.00" can't be measured. A time is HH:MM on the 24-hour clock, and may have seconds.
- One paper has to cover all of an activity's kinds, and so does one spell of its signer's
  authority.
- A refusal counts if its signer has any authority, however limited, at some time from its signing
  to the activity. No change of plan makes it outdated, while it still covers the activity.
- So a no doesn't count, even by name, if the activity is brought forward to before its signer's
  authority begins. It gets a notice. Rules 8, 11 and 16 are for someone whose no counts on the new
  date.
- A refusal note that names an activity covers it on any date, if its `until` reaches that
  activity's date in any plan, earlier or current. It can be ended in the usual ways.
- A yes to a day after a note's `until` doesn't end that note if the activity is then brought
  forward to a day within it, even if the note names the activity. The pupil is refused until that
  signer says yes to the new day, or withdraws the note.
- A note for everything, or for some kinds, stops at its `until`. If it covered activities in an
  earlier plan, and would now but for its `until`, one notice names them, unless it's withdrawn.
  That's so even if its signer had no authority, or has since said yes on a slip.
- A signer's later slip makes an exception to their own refusal, for the activities that it says yes
  to, if the refusal covered them as that slip's plan described them. Their yearly consent doesn't.
  Any authority on the day of signing is enough for that, even if it's too limited to consent.
- If a present guardian's exception becomes outdated, the pupil is awaiting an answer from them, and
  nobody else's will do. That's so however limited their authority was when they signed. If they
  can't consent to the activity today, the pupil is refused.
- A former carer is someone with no authority today or later. Their no stands until a guardian
  signs a slip for the activity after that authority has ended for good. A yearly consent never
  ends it.
- Such a no leaves the pupil awaiting an answer from any of those who may consent today, unless
  there are none or another no leaves the pupil refused. If a present guardian has to answer for
  their own no, only they are asked, since their slip settles both.
- Whoever is asked, the awaiting entry cites each former carer's no that stands, and the question
  that goes home says that an earlier refusal is on file, but not whose.
- A request's data gives the id and date of a paper that wasn't enough, and never its signer.
  Rosters and notices name signers.
- A yes and a no from the same day, or on the same slip, are a no. The one exception is for a
  condition that has lapsed, below.
- Only a refusal note can be withdrawn, by its own signer, while they have authority. That isn't a
  yes, but it lets one count, even an earlier one. A yes is taken back by a refusal.
- A family isn't asked about an activity that's refused. If no refusal stands and nobody may
  consent today, it still gets a request, which says so.
- These are mistakes in the records: a repeated id or signer; a kind, plan, activity or refusal that
  doesn't exist; a no from someone who isn't among the pupil's signers; a paper or plan dated after
  today; an earlier plan issued after the current one; a slip older than its plan; a withdrawal
  older than its refusal; and a paper that ends before it was signed. So are conditions for
  an activity that the slip doesn't say yes to, and a slip with conditions from someone who isn't
  among the pupil's signers. Identical mistakes are listed once.
- Names and ids have to match exactly, including their case. Repeating a name in a list of kinds or
  activities changes no decision.
- Activities are decided separately, and one whose day has passed is treated like any other.
- A condition is judged against the current plan, whatever the leeway. `at_most` and `by` include
  their limits, and `is` needs the exact text. It's unmet if its detail is missing or can't be
  measured. A limit that isn't an amount or a time is rejected as it's read.
- A paper whose conditions are all met counts as it would without them, so a slip can still be
  outdated. An empty set of conditions is the same as none.
- A yearly consent with an unmet condition doesn't cover the activity, and isn't a no. If it would
  otherwise cover the activity, it *narrows* its signer's others of the same day or earlier, so that
  they don't either. Any slip, another signer's consent or a later one still clears the pupil.
- A limit narrows only if its signer's no would count, so any authority will do, even if it's too
  limited to consent. One that's signed after all of that authority has ended narrows nothing.
- A narrowed consent isn't a valid yes, so no cleared or refused entry cites it. Its reason is
  `narrowed` only if nothing else is wrong with it.
- A slip with an unmet condition says no to that activity, in place of yes, and every rule for a no
  on a slip applies. Its conditions on an activity that has left the plan get a notice, unless it
  already gets one for a no to that activity.
- A slip's conditions have lapsed if each unmet one was met in the plan that the slip answers. Its
  no is then open to question, and so is any no of its signer's own that it would have overruled.
  The pupil awaits that signer's answer, as for an outdated exception. Their yes to the current plan
  can end the slip's no even on the same day. Otherwise, or if the slip also lists the activity
  under `no`, it's an ordinary no.
- A cleared entry gives the conditions on that activity from each paper that it cites. A refused or
  awaiting one gives the unmet conditions of each slip whose no stands.
- A request gives the unmet conditions of each paper that would otherwise be a valid or an outdated
  yes, as well as an outdated slip's changes.
- A signer's later plain yes to the old letter ends their conditional slip's no, if the plan has
  stayed within its leeway, as for any no on a slip. The later slip has dropped the condition. On
  the same day, only a yes to the current plan will do.

### Papers that are set aside
- With `--keep-going`, a paper with a mistake is set aside. Any other mistake, including a paper's
  repeated id, still rejects the records, and the papers' mistakes are then listed with it.
- Such a paper gives no permission: it clears nobody, makes no exception and withdraws nothing. It
  gets no notice, and a request doesn't mention it, even as an earlier refusal.
- Its no, or a slip's unmet condition, holds the pupil back if it might stand once it's mended. The
  roster cites it as it's written. Only what a mistake puts in doubt is read more widely:
  - A no to an unknown kind or activity may be to any activity by name, so it follows one that's
    postponed past its `until`. A slip's conditions may be on any activity too, if they're on an
    unknown one, or on one that it doesn't say yes to.
  - A paper dated after today, or a slip older than its plan, may be from any day up to today.
  - A note that ends before it was signed may be from any earlier day, and may end on any day.
  - A no from someone who isn't among the signers may be any guardian's, so nothing ends it.
- A withdrawal that names one of the pupil's slips or yearly consents, even another signer's or one
  that's set aside, counts as a set-aside note in which its signer refuses everything, with no
  `until`. So its signer's slip of a later day overrules it, even the slip that it names. Any other
  mistyped withdrawal does nothing.
- In other ways a no that's set aside is ordinary: it needs authority, and a sound paper can
  overrule it, or withdraw it if it's a refusal note. A withdrawal isn't set aside just because the
  note that it names is.
- A former carer's no that's set aside leaves the pupil awaiting a slip, as usual. Anyone else's is
  an ordinary no, even for a condition that has lapsed, and is never open to question. So the pupil
  is refused, and the family isn't asked.
- A yearly consent that's set aside narrows all of its signer's others wherever its condition is
  unmet, whatever its kinds and dates. The request then says `narrowed`, but doesn't give the limit.
