// Which papers are set aside, and what each could mean. This follows NOTES.md.
import time { Date }
import ../clearance { Records }
import ../mending { ToMend }
import ../piles { Pile }
import ../plans { Activity, Trip }
import ../pupils { Paper, Pupil, Refusal, Slip }
import ./meaning
import ./mistake_spec

pub spec fn pile_of(trip: Trip, pupil: Pupil, today: Date) -> Pile {
  Pile {
    pupil,
    sound: sound_among(trip, pupil, pupil.papers, today),
    set_aside: mistyped_among(trip, pupil, pupil.papers, today),
  }
}

pub spec fn with_every_paper(pupil: Pupil) -> Pile {
  Pile { pupil, sound: pupil.papers, set_aside: [] }
}

pub spec fn sound_among(trip: Trip, pupil: Pupil, papers: [Paper], today: Date) -> [Paper] {
  papers.filter(paper => mistake_spec.is_sound_paper(trip, pupil, paper, today))
}

pub spec fn mistyped_among(trip: Trip, pupil: Pupil, papers: [Paper], today: Date) -> [Paper] {
  papers.filter(paper => not mistake_spec.is_sound_paper(trip, pupil, paper, today))
}

pub spec fn withdraws_a_yes(pupil: Pupil, paper: Paper) -> Bool {
  paper.says is :withdrawal(written) and any named in pupil.papers {
    named.id == written.refusal and named.says is not :refusal(_) | :withdrawal(_)
  }
}

// Whether some reading of the paper is a no that stands. A stranger's only has to be a no.
pub spec fn might_stand(
  trip: Trip,
  pile: Pile,
  paper: Paper,
  activity: Activity,
  today: Date,
) -> Bool {
  if is_on_record(pile.pupil, paper.signer) {
    any meant: Paper {
      could_be_from(trip, paper, meant.signed, today)
        and could_say(trip, pile.pupil, paper, meant, activity)
        and meaning.is_standing_no(trip, pile, meant, activity)
    }
  } else {
    any meant: Paper {
      could_say(trip, pile.pupil, paper, meant, activity)
        and meaning.objects_to(trip, meant, activity)
    }
  }
}

pub spec fn is_on_record(pupil: Pupil, name: Str) -> Bool {
  any signer in pupil.signers { signer.name == name }
}

pub spec fn could_be_from(trip: Trip, paper: Paper, day: Date, today: Date) -> Bool {
  is_before_its_plan = paper.says is :slip(slip)
    and ([trip.current] + trip.earlier).first_where(each => each.id == slip.plan) is some(plan)
    and paper.signed < plan.issued
  if today < paper.signed or is_before_its_plan { return day <= today }
  if ends_too_soon(paper) { day <= paper.signed } else { day == paper.signed }
}

spec fn ends_too_soon(paper: Paper) -> Bool {
  paper.says is :refusal(note) and not meaning.lasts_to(note.until, paper.signed)
}

// Whether `meant` is a no that differs from the paper's only where a mistake leaves that in doubt.
pub spec fn could_say(
  trip: Trip,
  pupil: Pupil,
  paper: Paper,
  meant: Paper,
  activity: Activity,
) -> Bool {
  meant.id == paper.id and meant.signer == paper.signer and match (paper.says, meant.says) {
    (:slip(written), :slip(plain)) =>
      plain.no.has(activity.id) and could_refuse(trip, written, activity)
    (:refusal(written), :refusal(other)) => (other.until == written.until or ends_too_soon(paper))
      and (other.of == written.of or could_be_about_anything(trip, written))
    (:withdrawal(_), :refusal(note)) =>
      withdraws_a_yes(pupil, paper) and note.of is :everything and note.until is none
    else => false
  }
}

spec fn could_be_about_anything(trip: Trip, written: Refusal) -> Bool {
  match written.of {
    :everything => false
    :kinds(kinds) => not mistake_spec.are_known_kinds(trip, kinds)
    :activities(ids) => any id in ids { is_in_no_plan(trip, id) }
  }
}

pub spec fn could_refuse(trip: Trip, slip: Slip, activity: Activity) -> Bool {
  (any id in slip.no { could_name(trip, slip, id, activity) }) or any id, limits in slip.only_if {
    not meaning.are_met(limits, activity)
      and (could_name(trip, slip, id, activity) or every agreed in slip.yes { agreed != id })
  }
}

pub spec fn could_name(trip: Trip, slip: Slip, id: Str, activity: Activity) -> Bool {
  answered = ([trip.current] + trip.earlier).first_where(each => each.id == slip.plan)
  id == activity.id
    or if answered is some(plan) {
      not mistake_spec.offers(plan, id)
    } else {
      is_in_no_plan(trip, id)
    }
}

pub spec fn is_in_no_plan(trip: Trip, id: Str) -> Bool {
  every plan in mistake_spec.every_plan(trip) { not mistake_spec.offers(plan, id) }
}

// Whether every paper that has a mistake is listed, and no other paper is.
pub spec fn lists_the_mistyped(records: Records, today: Date, listed: [ToMend]) -> Bool {
  (every pupil in records.pupils {
    every paper in pupil.papers {
      mistake_spec.is_sound_paper(records.trip, pupil, paper, today)
        or any item in listed { item.pupil == pupil.id and item.paper == paper.id }
    }
  })
    and every item in listed {
      mistake_spec.is_mistyped(records.trip, records.pupils, item.pupil, item.paper, today)
    }
}
