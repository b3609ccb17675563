// Finds mistakes in the records. Guessing past one could clear a child whose parent said no, as
// with a refusal of "swiming", so nothing is decided until they're mended or set aside.
import time { Date }
import ./plans { Name, Plan, Trip }
import ./pupils { Paper, Pupil, Slip }
import ./spec/mistake_spec

pub data Mistake { place: Place, fault: Fault }

pub type Place = trip | plan(id: Text) | pupil(id: Text) | paper(pupil: Text, id: Text)

pub type Fault =
  | repeated(Text)
  | unknown_kind(Text)
  | unknown_plan(Text)
  | unknown_activity(Text)
  | unknown_refuser(Text)
  | unknown_refusal(Text)
  | conditions_from_stranger(Text)
  | conditions_without_yes(Text)
  | after_today
  | after_current_plan
  | before_its_plan
  | before_its_refusal
  | ends_before_signing

pub fn Mistake.message(self) -> Text {
  place = match @place {
    :trip => "the trip"
    :plan(id) => "plan {id}"
    :pupil(id) => "pupil {id}"
    :paper(pupil, id) => "pupil {pupil}, paper {id}"
  }

  fault = match @fault {
    :repeated(id) => "\"{id}\" is listed more than once"
    :unknown_kind(kind) => "the school's rules have no kind \"{kind}\""
    :unknown_plan(id) => "there's no plan \"{id}\""
    :unknown_activity(id) => "\"{id}\" isn't an activity in a plan that it could answer"
    :unknown_refuser(name) => "it says no, but \"{name}\" isn't among the pupil's signers"
    :unknown_refusal(id) => "the pupil has no refusal note \"{id}\""
    :conditions_from_stranger(name) =>
      "it sets conditions, but \"{name}\" isn't among the pupil's signers"
    :conditions_without_yes(id) => "it sets conditions on \"{id}\", but doesn't say yes to it"
    :after_today => "it's dated after today"
    :after_current_plan => "it was issued after the current plan"
    :before_its_plan => "it was signed before its plan was issued"
    :before_its_refusal => "it was signed before the refusal that it withdraws"
    :ends_before_signing => "it ends before it was signed"
  }

  "{place}: {fault}"
}

pub fn find(trip: Trip, roll: [Pupil], today: Date) -> List<Mistake> {
  claim result.is_empty() == mistake_spec.is_sound(trip, roll, today)
  claim result.all_distinct(mistake => mistake)
  claim mistake_spec.are_in_papers(result)
    == mistake_spec.is_sound_but_for_papers(trip, roll, today)
  claim mistake_spec.points_to_the_papers(trip, roll, today, result)

  once_each(in_trip(trip, roll, today) + in_files(trip, roll, today))
}

// Returns the mistakes in the plans, and the pupils' repeated ids.
fn in_trip(trip: Trip, roll: [Pupil], today: Date) -> List<Mistake> {
  claim result.is_empty()
    == (mistake_spec.are_sound_plans(trip, today) and roll.all_distinct(pupil => pupil.id))
  claim every mistake in result { mistake.place is not :paper(_, _) }

  all_plans = trip.earlier + [trip.current]
  var found = at(:trip, repeats(all_plans.map(plan => plan.id)))
  for plan in all_plans { found += at(:plan(plan.id), plan_faults(trip, plan, today)) }

  // Settling the plans before the pupils keeps the proof quick.
  prove found.is_empty() == mistake_spec.are_sound_plans(trip, today)

  found + at(:trip, repeats(roll.map(pupil => pupil.id)))
}

fn in_files(trip: Trip, roll: [Pupil], today: Date) -> List<Mistake> {
  claim result.is_empty() == every pupil in roll { mistake_spec.is_sound_file(trip, pupil, today) }
  claim mistake_spec.are_in_papers(result)
    == every pupil in roll { mistake_spec.is_sound_pupil(trip, pupil) }
  claim mistake_spec.points_to_the_papers(trip, roll, today, result)

  roll.flat_map(pupil => in_file(trip, pupil, today))
}

fn once_each(found: [Mistake]) -> List<Mistake> {
  claim result.is_empty() == found.is_empty()
  claim result.all_distinct(mistake => mistake)
  claim every mistake in found { result.has(mistake) }
  claim every mistake in result { found.has(mistake) }

  Set.of(found).keys()
}

// Returns the mistakes in one pupil's signers and papers.
fn in_file(trip: Trip, pupil: Pupil, today: Date) -> List<Mistake> {
  claim result.is_empty() == mistake_spec.is_sound_file(trip, pupil, today)
  claim mistake_spec.are_in_papers(result) == mistake_spec.is_sound_pupil(trip, pupil)
  claim mistake_spec.points_to_the_papers(trip, [pupil], today, result)

  found = at(:pupil(pupil.id), pupil_faults(trip, pupil))
  found + pupil.papers.flat_map(paper => in_paper(trip, pupil, paper, today))
}

fn in_paper(trip: Trip, pupil: Pupil, paper: Paper, today: Date) -> List<Mistake> {
  claim result.is_empty() == mistake_spec.is_sound_paper(trip, pupil, paper, today)
  claim result.is_empty() or mistake_spec.points_to(result, pupil.id, paper.id)
  claim every mistake in result { mistake.place == :paper(pupil.id, paper.id) }

  at(:paper(pupil.id, paper.id), paper_faults(trip, pupil, paper, today))
}

fn at(place: Place, faults: [Fault]) -> List<Mistake> {
  faults.map(fault => Mistake { place, fault })
}

fn repeats(ids: [Name]) -> List<Fault> {
  claim result.is_empty() == ids.all_distinct(id => id)

  var seen = Set<Text>(), faults = List<Fault>()
  for done, id in ids {
    invariant faults.is_empty() == ids[..done].all_distinct(each => each)
    invariant every name: Text { seen.has(name) == ids[..done].any(each => each == name) }

    if seen.has(id) { faults.push(:repeated(id)) }
    seen.add(id)
  }

  faults
}

fn unknown_kinds(trip: Trip, kinds: [Name]) -> List<Fault> {
  claim result.is_empty() == mistake_spec.are_known_kinds(trip, kinds)

  kinds.filter(kind => not trip.rules.kinds.has(kind)).map(kind => Fault.unknown_kind(kind))
}

fn unknown_activities(ids: [Name], is_known: fn(Str) -> Bool) -> List<Fault> {
  ids.filter(id => not is_known(id)).map(id => Fault.unknown_activity(id))
}

fn plan_faults(trip: Trip, plan: Plan, today: Date) -> List<Fault> {
  claim result.is_empty() == mistake_spec.is_sound_plan(trip, plan, today)

  var faults = repeats(plan.activities.map(activity => activity.id))
  if plan.issued > today { faults.push(:after_today) }
  if plan.issued > trip.current.issued { faults.push(:after_current_plan) }
  for activity in plan.activities { faults += unknown_kinds(trip, activity.kinds) }
  faults
}

fn pupil_faults(trip: Trip, pupil: Pupil) -> List<Fault> {
  claim result.is_empty() == mistake_spec.is_sound_pupil(trip, pupil)

  var faults = repeats(pupil.signers.map(signer => signer.name))
  faults += repeats(pupil.papers.map(paper => paper.id))
  for signer in pupil.signers {
    for authority in signer.authority {
      if authority.only is some(kinds) { faults += unknown_kinds(trip, kinds) }
    }
  }

  faults
}

pub fn is_mistyped(trip: Trip, pupil: Pupil, paper: Paper, today: Date) -> Bool {
  claim result != mistake_spec.is_sound_paper(trip, pupil, paper, today)

  not paper_faults(trip, pupil, paper, today).is_empty()
}

fn paper_faults(trip: Trip, pupil: Pupil, paper: Paper, today: Date) -> List<Fault> {
  claim result.is_empty() == mistake_spec.is_sound_paper(trip, pupil, paper, today)

  var faults = List<Fault>()
  if paper.signed > today { faults.push(:after_today) }

  // A stranger's yes just doesn't count. But a stranger's no may be a guardian's, misspelled.
  if paper.has_a_no() and not pupil.has_signer(paper.signer) {
    faults.push(:unknown_refuser(paper.signer))
  }

  match paper.says {
    :slip(slip) => {
      faults += condition_faults(pupil, paper.signer, slip)
      plan = trip.plan(slip.plan) else return faults + [:unknown_plan(slip.plan)]
      if paper.signed < plan.issued { faults.push(:before_its_plan) }
      faults += unknown_activities(slip.yes + slip.no, id => plan.activity(id) is not none)
    }
    :yearly(yearly) => {
      if yearly.until < paper.signed { faults.push(:ends_before_signing) }
      faults += unknown_kinds(trip, yearly.kinds)
    }
    :refusal(note) => {
      if not pupils.is_in_order(paper.signed, note.until) { faults.push(:ends_before_signing) }
      match note.of {
        :everything => {}
        :kinds(kinds) => faults += unknown_kinds(trip, kinds)
        :activities(ids) => faults += unknown_activities(ids, id => trip.has_ever_planned(id))
      }
    }
    :withdrawal(withdrawal) => {
      note = pupil.refusal_note(withdrawal.refusal)
        else return faults + [:unknown_refusal(withdrawal.refusal)]
      if paper.signed < note.signed { faults.push(:before_its_refusal) }
    }
  }

  faults
}

// A condition can turn into a no, so it's held to the same care even while it's met.
fn condition_faults(pupil: Pupil, signer: Str, slip: Slip) -> List<Fault> {
  claim result.is_empty() == mistake_spec.are_sound_conditions(pupil, signer, slip)

  ids = slip.conditional()
  var faults = ids
    .filter(id => not slip.yes.any(agreed => agreed == id))
    .map(id => Fault.conditions_without_yes(id))
  if not ids.is_empty() and not pupil.has_signer(signer) {
    faults.push(:conditions_from_stranger(signer))
  }

  faults
}
