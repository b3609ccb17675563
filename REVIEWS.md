# Reviews

## 2027-01-09, at 1a2a3f1
Three bugs were found. The first two clear a child against a guardian's wishes.

**What was tried,** through the built command:
- About 90,000 generated pupils, each with one typo, decided with `--keep-going` and compared with
  the same records as they were meant. A listed typo cleared a child only as in bug 2. The lines to
  mend matched the rejection's, no request cited such a paper, the sound papers kept their notices
  about noes, and answering each request cleared the child.
- Odd amounts, times, dates and names. Repeated, null and misspelled JSON fields. A file that's cut
  short, doubled, linked or not UTF-8, the output piped back in, a full disk, and several time zones.
- 100,000 pupils with every paper mistyped or all in one family, 500 with 100 activities and ten
  plans, and one with 1,000 papers. None took more than 2 seconds.
- The gaps that README.md and NOTES.md name. The library was tried only by test/library.sh.

### Bugs
Today is 2027-03-19. L1, of 2027-03-01, has zoo on 2027-03-20, of the kind visit, which takes a
yearly consent. L2, of 2027-03-10, is current, and there's no leeway. Kim's signers are Ann and Bob,
both from 2020-01-01. y1 is Bob's yearly consent for visits, signed on 2026-09-01, from then until
2027-07-31.

**1. A return after midnight meets "back by 22:00".** L1 has `"back": "21:30"`, and L2 has
`"back": "00:15"`. Kim has y1, and Ann's slip s1 of 2027-03-03:

    {"type": "slip", "plan": "L1", "yes": ["zoo"], "only_if": {"zoo": {"back": {"by": "22:00"}}}}

- Right: Kim awaits Ann's answer, as happens if L2 says "23:45". The return is over two hours past
  her limit, and by rule 11 only her own yes gets past that.
- Seen: `cleared   Kim: y1 (Bob, 2026-09-01)`, with no request, notice or word of Ann's condition.
  A yearly consent with that condition clears Kim too. Neither README.md nor NOTES.md warns of
  this, though src/conditions.tests expects "00:00" to meet a limit of 15:10.

**2. With `--keep-going`, a no that has the activity's name under `kinds` is lost when the activity
is postponed.** L2 moves zoo to 2027-03-27. Kim has y1, and Ann's note n1 of 2027-03-02:

    {"type": "refusal", "of": {"kinds": ["zoo"]}, "until": "2027-03-20"}

- Right: Kim is refused by n1. NOTES.md says that a no which is set aside "holds wherever the mended
  paper might", and that one to an unknown kind "may be to any activity". Mended to
  `{"activities": ["zoo"]}`, it leaves Kim refused, and so does `{"activities": ["zooo"]}`.
- Seen: n1 is listed for mending, but the roster has `cleared   Kim: y1 (Bob, 2026-09-01)`.

**3. A request withholds a condition that names no signer, if a longer word goes on with a letter
outside ASCII.** Kim also has the signer Ana, from 2020-01-01 until 2025-01-01. The zoo's teacher is
"Mr Shah", and y1, the only paper, has `"only_if": {"teacher": {"is": "Anaïs"}}`.

- Right: the request says `says yes only if teacher is "Anaïs" (now "Mr Shah")`, as it does for
  "Anais". By NOTES.md, a name isn't found if it's part of a longer word.
- Seen: `says yes only if a condition is met that isn't repeated here`, so the family isn't told
  what changed. So too for the signer Иван and the teacher "Иванова".

### For the owner to decide
Each of these was seen, and follows README.md or NOTES.md, but could hurt someone.

1. **Should a no that names an activity, but ends before it in every plan, get a notice?** Ann
   refuses zoo until 2027-03-19, a day too early. Kim is cleared by y1, and nothing mentions her note.
2. **Should a note for everything get a notice if the activity is both postponed and given a new
   id?** Ann refuses everything until 2027-03-20, and zoo becomes zoo2 on 2027-03-27. Kim is cleared
   with no notice, though there's one for a postponement alone, or for a no by name.
3. **Should a set-aside note that a postponement leaves behind say so?** Ann refuses "vist" until
   2027-03-20, and zoo moves to 2027-03-27. Kim is cleared and the typo is listed, but the notice of
   the postponement comes only once it's mended.
4. **Should `--keep-going` get past two more typos in a paper?** A yearly consent from 2026-09-01
   until 2026-07-31 can't be read, and two papers with one id are the pupil's mistake. Either still
   stops the whole school's rosters.
5. **Should a family be asked when a slip with a lapsed condition is set aside?** Kim is refused
   and no request goes home, though the mended slip would only leave Kim awaiting its signer.
6. **Should a request say that only a slip will do, when a former carer's no is set aside?** It asks
   about zoo and gives no reason, so a family whose yearly consent is on file may think it's done.
7. **Should a condition be withheld if it names a sibling's former carer, or gives just a first
   name?** `driver is "Pat"` goes home if Pat is only on the sibling's record, or is listed as "Pat
   Lund". Rule 10 reads as if neither could happen.
8. **Is a notice enough where a no stops counting?** Kim is cleared, and the roster's line doesn't
   point to the notice, if zoo gets a new id, if it's brought forward to before the refuser's
   authority begins, or if a former carer says no after their own yearly consent.

## 2027-01-09, a second review, at 84b9a94
One new bug was found. It leaves a child behind, and clears nobody wrongly. No code has changed since
the review above, so its bugs and questions are still open.

**What was tried,** looking where that review didn't:
- 60,000 generated pupils with limited, broken and future spells of authority, decided before and
  after a change of plan. Reordering the records, splitting a spell in two, or entering every paper
  twice changed no status. Changes of plan turned up the bug, and question 5.
- The library, from another project: records built directly, the README's function, and 10,000
  generated pupils whose records and outcome went to JSON and back. Its report matched the command's.
- Repeated keys in details, rules and conditions, two limits or scopes in one object, the most
  extreme dates and amounts, invisible characters in names, empty plans and classes, closed streams,
  and odd arguments.
- 100,000 pupils with two notices each (1 second), and 1,000 with 51 plans (4 seconds) or with 365
  activities (14 seconds).

### Bug
The setting is as above: today is 2027-03-19, L1 has the visit to zoo on 2027-03-20, L2 is current,
and y1 is Bob's yearly consent.

**1. A guardian whose authority has since widened isn't asked again when their exception becomes
outdated.** L2 gives zoo the kinds visit and water, and water needs a slip. Ann's authority is:

    [{"from": "2020-01-01", "until": "2027-03-07", "only": ["visit"]}, {"from": "2027-03-08"}]

Kim has Ann's note n1 of 2027-03-02, which refuses everything, and her slip s1 of 2027-03-03, which
says yes to zoo for L1. While L1 is current, s1 clears Kim.

- Right: Kim awaits Ann's answer, and the Lees get a request, as happens if Ann's authority was never
  limited. NOTES.md says that if a present guardian's exception becomes outdated, "the pupil is
  awaiting an answer from them", and is refused only if they can't consent today. Ann can, and her
  yes to L2 does clear Kim. Rule 7 says that the family is asked for every missing answer.
- Seen: `REFUSED   Kim: n1 (Ann, 2027-03-02)`, with no request or notice, and no word of s1.
- So too if zoo has the kinds visit and coach in both plans, y1 covers both, and only the cost
  changes. Under L1, s1 makes its exception and y1 clears Kim. Under L2, Kim is refused.
- README.md calls the right answer proved: "A guardian who may consent today can be asked about their
  own, … if they overruled it on a slip that's now outdated". That doesn't hold here.

### For the owner to decide
Each of these was seen, and follows README.md or NOTES.md, but could hurt someone.

1. **With `--keep-going`, should a withdrawal that names a consent hold the child back?** Bob writes
   that he withdraws his yearly consent, and it's entered as `{"type": "withdrawal", "refusal": "y1"}`.
   It's listed as `the pupil has no refusal note "y1"`, but the roster has `cleared   Kim: y1`, the
   very paper that he took back. So too for a slip. Mended to a refusal, it leaves Kim refused.
2. **Should a signer's new yearly consent replace their old one?** After y1, Bob signs another on
   2027-03-05, only if the cost is at most 10.00. The zoo costs 40.00. Kim is cleared by y1, and
   nothing mentions his limit.
3. **Should a family be asked about a condition that no plan could be measured against?** Ann says yes
   if the cost is at most 10.00, and the plan says "free". Or the cost is 5.00, and her condition was
   typed as "Cost". The roster shows the condition, but Kim is refused, no mistake is listed, and no
   request goes home.
4. **Should the roster show an outdated slip when a yearly consent clears the child?** Ann says yes
   only if the teacher is Ms Hill, and zoo is then postponed, still with Ms Hill. Kim's line has just
   y1, so the teacher no longer sees the condition. Nor is anyone told or asked if the place changes
   from the zoo to a quarry, when Ann signed both the slip and the yearly consent.
5. **Should a new letter that changes nothing undo an answer?** On one day, Ann signs a slip for L1
   whose condition has lapsed, and a plain yes to L2, which clears Kim. L3 then repeats L2 exactly.
   Kim is awaiting Ann again, and the request quotes the condition that she dropped.
6. **Should a request ask about a day that has passed?** If zoo was on 2027-03-18, the Lees are
   still asked whether Kim may take part, and Kim is listed as needing an alternative.
