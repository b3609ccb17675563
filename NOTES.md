# Notes

## Open questions
SPEC.md is silent on these. Each has the answer that the program gives today.

- **May another guardian's slip for this very activity override a refusal?** SPEC.md only rules out
  their *general* consent. We say no: the pupil is refused, and the roster shows the disagreement.
- **Does a refusal outlive its signer's authority?** Yes, until a guardian signs a slip for the
  activity after that authority has ended for good. A yearly consent never ends it.
- **Does a consent outlive its signer's authority?** Yes. Only the day of signing matters.
- **Does a change of plan undo a yearly consent?** Only if the activity's new date or kinds fall
  outside it, since its signer agreed to no details. So it can clear a pupil whose slip is outdated.
- **Is one guardian's consent enough?** Yes, if nobody's refusal stands.

## Rules that must always hold
1. My child goes only if someone said yes who had the right to, on the day that they signed.
2. My yes counts only for what I was told. If the plan has since changed in a way that the school
   says needs fresh consent, my slip no longer clears my child.
3. My no stands. Another guardian's general consent never overrides it.
4. Every pupil is on each activity's roster exactly once: cleared, refused or awaiting an answer.
5. A child with a valid yes, and no refusal that stands, isn't left behind.
6. Every child who isn't cleared for something is on the list of those who need an alternative.
7. My family gets at most one request. It asks for every answer that's missing, and nothing else.
