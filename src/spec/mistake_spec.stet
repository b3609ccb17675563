// What it means for records to have no mistakes. This follows the list in NOTES.md.
import time { Date }
import ../mistakes { Mistake }
import ../plans { Name, Plan, Trip }
import ../pupils { Paper, Pupil, Slip }
import ./meaning { lasts_to }

pub spec fn is_sound(trip: Trip, roll: [Pupil], today: Date) -> Bool {
  are_sound_plans(trip, today)
    and roll.all_distinct(pupil => pupil.id)
    and every pupil in roll { is_sound_file(trip, pupil, today) }
}

pub spec fn is_sound_but_for_papers(trip: Trip, roll: [Pupil], today: Date) -> Bool {
  are_sound_plans(trip, today)
    and roll.all_distinct(pupil => pupil.id)
    and every pupil in roll { is_sound_pupil(trip, pupil) }
}

// Whether these ids are those of a pupil and one of their papers that has a mistake.
pub spec fn is_mistyped(trip: Trip, roll: [Pupil], child: Str, id: Str, today: Date) -> Bool {
  any pupil in roll {
    pupil.id == child and any paper in pupil.papers {
      paper.id == id and not is_sound_paper(trip, pupil, paper, today)
    }
  }
}

// Whether the mistakes point to each paper that has one, and to no other paper.
pub spec fn points_to_the_papers(trip: Trip, roll: [Pupil], today: Date, found: [Mistake]) -> Bool {
  (every pupil in roll {
    every paper in pupil.papers {
      is_sound_paper(trip, pupil, paper, today) or points_to(found, pupil.id, paper.id)
    }
  })
    and every mistake in found {
      if mistake.place is :paper(child, id) { is_mistyped(trip, roll, child, id, today) }
    }
}

pub spec fn points_to(found: [Mistake], pupil: Str, paper: Str) -> Bool {
  any mistake in found {
    mistake.place is :paper(child, id) and child == pupil and id == paper
  }
}

pub spec fn are_in_papers(found: [Mistake]) -> Bool {
  every mistake in found { mistake.place is :paper(_, _) }
}

pub spec fn are_sound_plans(trip: Trip, today: Date) -> Bool {
  every_plan(trip).all_distinct(plan => plan.id)
    and every plan in every_plan(trip) { is_sound_plan(trip, plan, today) }
}

pub spec fn is_sound_file(trip: Trip, pupil: Pupil, today: Date) -> Bool {
  is_sound_pupil(trip, pupil)
    and every paper in pupil.papers { is_sound_paper(trip, pupil, paper, today) }
}

pub spec fn is_sound_plan(trip: Trip, plan: Plan, today: Date) -> Bool {
  plan.issued <= trip.current.issued
    and plan.issued <= today
    and plan.activities.all_distinct(activity => activity.id)
    and every activity in plan.activities { are_known_kinds(trip, activity.kinds) }
}

pub spec fn is_sound_pupil(trip: Trip, pupil: Pupil) -> Bool {
  pupil.signers.all_distinct(signer => signer.name)
    and pupil.papers.all_distinct(paper => paper.id)
    and every signer in pupil.signers {
      every spell in signer.authority {
        if spell.only is some(kinds) { are_known_kinds(trip, kinds) }
      }
    }
}

pub spec fn is_sound_paper(trip: Trip, pupil: Pupil, paper: Paper, today: Date) -> Bool {
  is_on_record = any signer in pupil.signers { signer.name == paper.signer }
  paper.signed <= today and match paper.says {
    :slip(slip) => ([trip.current] + trip.earlier).first_where(each => each.id == slip.plan)
        is some(plan)
      and plan.issued <= paper.signed
      and (every id in slip.yes { offers(plan, id) })
      and (every id in slip.no { offers(plan, id) and is_on_record })
      and are_sound_conditions(pupil, paper.signer, slip)
    :yearly(yearly) => paper.signed <= yearly.until and are_known_kinds(trip, yearly.kinds)
    :refusal(note) => is_on_record and lasts_to(note.until, paper.signed) and match note.of {
      :everything => true
      :kinds(kinds) => are_known_kinds(trip, kinds)
      :activities(ids) => every id in ids {
        any plan in every_plan(trip) { offers(plan, id) }
      }
    }
    :withdrawal(withdrawal) => pupil.papers.first_where(
      each => each.id == withdrawal.refusal and each.says is :refusal(_)
    ) is some(note) and note.signed <= paper.signed
  }
}

pub spec fn are_sound_conditions(pupil: Pupil, name: Str, slip: Slip) -> Bool {
  every id, limits in slip.only_if {
    if not limits.is_empty() {
      (any agreed in slip.yes { agreed == id })
        and any signer in pupil.signers { signer.name == name }
    }
  }
}

pub spec fn every_plan(trip: Trip) -> [Plan] { trip.earlier + [trip.current] }

pub spec fn offers(plan: Plan, id: Str) -> Bool {
  any activity in plan.activities { activity.id == id }
}

pub spec fn are_known_kinds(trip: Trip, kinds: [Name]) -> Bool {
  every kind in kinds { trip.rules.kinds.has(kind) }
}
