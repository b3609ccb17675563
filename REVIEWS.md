# Reviews

## 2027-01-09, at 1a2a3f1
Three bugs were found. The first two clear a child against a guardian's wishes.

**What was tried,** through the built command:
- About 90,000 generated pupils, each with one typo, decided with `--keep-going` and compared with
  the same records as they were meant. A listed typo cleared a child only as in bug 2. The lines to
  mend matched the rejection's, no request cited such a paper, the sound papers kept their notices
  about noes, and answering each request cleared the child.
- Odd amounts, times, dates and names. Repeated, null and misspelled JSON fields. A file that's cut
  short, doubled, linked or not UTF-8, the output piped back in, a full disk, and several time zones.
- 100,000 pupils with every paper mistyped or all in one family, 500 with 100 activities and ten
  plans, and one with 1,000 papers. None took more than 2 seconds.
- The gaps that README.md and NOTES.md name. The library was tried only by test/library.sh.

### Bugs
Today is 2027-03-19. L1, of 2027-03-01, has zoo on 2027-03-20, of the kind visit, which takes a
yearly consent. L2, of 2027-03-10, is current, and there's no leeway. Kim's signers are Ann and Bob,
both from 2020-01-01. y1 is Bob's yearly consent for visits, signed on 2026-09-01, from then until
2027-07-31.

**1. A return after midnight meets "back by 22:00".** L1 has `"back": "21:30"`, and L2 has
`"back": "00:15"`. Kim has y1, and Ann's slip s1 of 2027-03-03:

    {"type": "slip", "plan": "L1", "yes": ["zoo"], "only_if": {"zoo": {"back": {"by": "22:00"}}}}

- Right: Kim awaits Ann's answer, as happens if L2 says "23:45". The return is over two hours past
  her limit, and by rule 11 only her own yes gets past that.
- Seen: `cleared   Kim: y1 (Bob, 2026-09-01)`, with no request, notice or word of Ann's condition.
  A yearly consent with that condition clears Kim too. Neither README.md nor NOTES.md warns of
  this, though src/conditions.tests expects "00:00" to meet a limit of 15:10.

**2. With `--keep-going`, a no that has the activity's name under `kinds` is lost when the activity
is postponed.** L2 moves zoo to 2027-03-27. Kim has y1, and Ann's note n1 of 2027-03-02:

    {"type": "refusal", "of": {"kinds": ["zoo"]}, "until": "2027-03-20"}

- Right: Kim is refused by n1. NOTES.md says that a no which is set aside "holds wherever the mended
  paper might", and that one to an unknown kind "may be to any activity". Mended to
  `{"activities": ["zoo"]}`, it leaves Kim refused, and so does `{"activities": ["zooo"]}`.
- Seen: n1 is listed for mending, but the roster has `cleared   Kim: y1 (Bob, 2026-09-01)`.

**3. A request withholds a condition that names no signer, if a longer word goes on with a letter
outside ASCII.** Kim also has the signer Ana, from 2020-01-01 until 2025-01-01. The zoo's teacher is
"Mr Shah", and y1, the only paper, has `"only_if": {"teacher": {"is": "Anaïs"}}`.

- Right: the request says `says yes only if teacher is "Anaïs" (now "Mr Shah")`, as it does for
  "Anais". By NOTES.md, a name isn't found if it's part of a longer word.
- Seen: `says yes only if a condition is met that isn't repeated here`, so the family isn't told
  what changed. So too for the signer Иван and the teacher "Иванова".

### For the owner to decide
Each of these was seen, and follows README.md or NOTES.md, but could hurt someone.

1. **Should a no that names an activity, but ends before it in every plan, get a notice?** Ann
   refuses zoo until 2027-03-19, a day too early. Kim is cleared by y1, and nothing mentions her note.
2. **Should a note for everything get a notice if the activity is both postponed and given a new
   id?** Ann refuses everything until 2027-03-20, and zoo becomes zoo2 on 2027-03-27. Kim is cleared
   with no notice, though there's one for a postponement alone, or for a no by name.
3. **Should a set-aside note that a postponement leaves behind say so?** Ann refuses "vist" until
   2027-03-20, and zoo moves to 2027-03-27. Kim is cleared and the typo is listed, but the notice of
   the postponement comes only once it's mended.
4. **Should `--keep-going` get past two more typos in a paper?** A yearly consent from 2026-09-01
   until 2026-07-31 can't be read, and two papers with one id are the pupil's mistake. Either still
   stops the whole school's rosters.
5. **Should a family be asked when a slip with a lapsed condition is set aside?** Kim is refused
   and no request goes home, though the mended slip would only leave Kim awaiting its signer.
6. **Should a request say that only a slip will do, when a former carer's no is set aside?** It asks
   about zoo and gives no reason, so a family whose yearly consent is on file may think it's done.
7. **Should a condition be withheld if it names a sibling's former carer, or gives just a first
   name?** `driver is "Pat"` goes home if Pat is only on the sibling's record, or is listed as "Pat
   Lund". Rule 10 reads as if neither could happen.
8. **Is a notice enough where a no stops counting?** Kim is cleared, and the roster's line doesn't
   point to the notice, if zoo gets a new id, if it's brought forward to before the refuser's
   authority begins, or if a former carer says no after their own yearly consent.
