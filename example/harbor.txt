Harbor day, as planned in letter 2 of 2026-11-12

ROSTER for museum on 2026-11-20 (visit, coach; cost: 5.50; teacher: Mr Shah)
  2 of 4 cleared
  cleared   Ada Okafor: s1 (Ngozi Okafor, 2026-11-03)
  AWAITING  Ben Okafor: needs an answer from Ngozi Okafor
  REFUSED   Cleo Marsh: n1 (Eli Marsh, 2026-06-15), despite y1 (Dana Marsh, 2026-09-01)
  cleared   Dev Rao: y2 (Pat Lund, 2026-09-02)

ROSTER for boat on 2026-11-20 (water; vessel: open launch; back: 15:20)
  1 of 4 cleared
  AWAITING  Ada Okafor: needs an answer from Ngozi Okafor
  AWAITING  Ben Okafor: needs an answer from Ngozi Okafor
  cleared   Cleo Marsh: s3 (Dana Marsh, 2026-11-13)
  AWAITING  Dev Rao: needs an answer from Mina Rao

NEEDING AN ALTERNATIVE
  Ada Okafor: boat unless an answer comes
  Ben Okafor: museum, boat unless an answer comes
  Cleo Marsh: museum
  Dev Rao: boat unless an answer comes

ANSWERS THAT HAD NO EFFECT
  Dev Rao: n4 (Pat Lund, 2026-11-10) says no to boat, but its signer had no authority

REQUEST to family Okafor
  Please answer yes or no for Harbor day, as planned in letter 2.
  May Ada Okafor take part in boat on 2026-11-20 (water; vessel: open launch; back: 15:20)?
    The paper signed on 2026-11-03 was for an earlier plan: vessel was "ferry" and is now "open launch".
    This needs an answer from Ngozi Okafor.
  May Ben Okafor take part in museum on 2026-11-20 (visit, coach; cost: 5.50; teacher: Mr Shah)?
    The paper signed on 2026-11-13 isn't from someone who could consent to this.
    This needs an answer from Ngozi Okafor.
  May Ben Okafor take part in boat on 2026-11-20 (water; vessel: open launch; back: 15:20)?
    The paper signed on 2026-11-13 isn't from someone who could consent to this.
    This needs an answer from Ngozi Okafor.

REQUEST to family Rao
  Please answer yes or no for Harbor day, as planned in letter 2.
  May Dev Rao take part in boat on 2026-11-20 (water; vessel: open launch; back: 15:20)?
    The paper signed on 2026-09-02 isn't from someone who could consent to this.
    This needs an answer from Mina Rao.
