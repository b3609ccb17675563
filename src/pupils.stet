// A pupil, who may sign for them, and the papers that have come back from home.
import json { Json }
import time { Date }
import ./conditions { Condition, Limits }
import ./plans { Activity, Name, Names }
import ./spec/meaning
import ./spec/reason_spec

pub data Pupil is Json {
  id: Name,
  // Pupils with the same family share one request.
  family: Name,
  signers: List<Signer>,
  papers: List<Paper> = [],
}

// An adult on the pupil's record. One with no authority is known to the school, but can't sign.
pub data Signer is Json { name: Name, authority: List<Authority> }

// A spell in which someone may sign, including its first and last days.
pub data Authority is Json {
  from: Date,
  until: Date? = none,
  // Limits their consent to these kinds of activity, as for a carer who can't agree to swimming.
  only: Names? = none,
} where is_in_order(from, until), "ends before it begins"

pub data Paper is Json { id: Name, signer: Name, signed: Date, says: Statement }

pub type Statement = slip(Slip) | yearly(Yearly) | refusal(Refusal) | withdrawal(Withdrawal)

pub Statement is Json { tag = :member("type") }

// An answer to one plan, activity by activity. A note that gives permission is entered as one too.
pub data Slip {
  plan: Name,
  yes: List<Name> = [],
  no: List<Name> = [],
  // Conditions on a yes, by the activity's id. If one is unmet, that yes is a no.
  only_if: Map<Text, Limits> = Map(),
}

// A general consent to activities of these kinds, between these days, if they meet `only_if`.
pub data Yearly { kinds: Names, from: Date, until: Date, only_if: Limits = Map() }
  where from <= until, "ends before it begins"

// A note that says no. With `until`, it leaves out activities after that day, unless it names one
// that some plan had on or before it.
pub data Refusal { of: Scope, until: Date? = none }

pub type Scope = everything | kinds(Names) | activities(Names)

// A note that takes back its signer's own refusal, which it names by the paper's id.
pub data Withdrawal { refusal: Name }

// Returns the ids of the activities on which the slip sets any condition.
pub fn Slip.conditional(self) -> List<Text> {
  claim every id in result { meaning.sets_conditions(self, id) }
  claim every id, limits in @only_if { limits.is_empty() or result.has(id) }

  @only_if.filter_map((id, limits) => if limits.is_empty() { none } else { Text(id) })
}

pub fn Paper.has_a_no(self) -> Bool {
  match @says {
    :slip(slip) => not slip.no.is_empty()
    :refusal(_) => true
    :yearly(_) | :withdrawal(_) => false
  }
}

pub fn Paper.conditions_on(self, activity: Activity) -> List<Condition> {
  claim result.is_empty() != meaning.has_conditions(self, activity)
  claim reason_spec.lists_conditions(self, activity, result)

  if @limits_on(activity.id) is some(limits) { conditions.all(limits, activity) } else { [] }
}

// Returns the paper's conditions on this activity that aren't met.
pub fn Paper.unmet(self, activity: Activity) -> List<Condition> {
  claim result.is_empty() == meaning.meets_conditions(self, activity)
  claim reason_spec.lists_unmet(self, activity, result)

  if @limits_on(activity.id) is some(limits) { conditions.unmet(limits, activity) } else { [] }
}

fn Paper.limits_on(self, activity: Str) -> read Limits? {
  match @says {
    :slip(slip) => slip.only_if.get(activity)
    :yearly(yearly) => yearly.only_if
    :refusal(_) | :withdrawal(_) => none
  }
}

pub fn Pupil.has_signer(self, name: Str) -> Bool { @signers.any(signer => signer.name == name) }

// Nothing here uses this, but the library's callers can see it.
pub fn Pupil.has_paper(self, id: Str) -> Bool { @papers.any(paper => paper.id == id) }

pub fn Pupil.refusal_note(self, id: Str) -> read Paper? {
  @papers.first_where(paper => paper.id == id and paper.says is :refusal(_))
}

pub fn is_in_order(from: Date, until: Date?) -> Bool {
  if until is some(last) { from <= last } else { true }
}

fn Authority.holds_on(self, day: Date) -> Bool { @from <= day and is_in_order(day, @until) }

fn Authority.extends_to(self, activity: Activity) -> Bool {
  if @only is some(kinds) { activity.kinds.all(kind => kinds.has(kind)) } else { true }
}

pub fn Pupil.may_consent(self, name: Str, day: Date, activity: Activity) -> Bool {
  claim result == meaning.is_authorized(self, name, day, activity)

  @has_authority(name, authority => authority.holds_on(day) and authority.extends_to(activity))
}

pub fn Pupil.may_sign(self, name: Str, day: Date) -> Bool {
  @has_authority(name, authority => authority.holds_on(day))
}

// A refusal also counts from someone who gains authority between signing it and the activity, or
// else a child could go against the wishes of the person who is responsible for them that day.
pub fn Pupil.may_refuse(self, name: Str, day: Date, activity: Activity) -> Bool {
  @has_authority(name, authority => {
    (authority.from <= day or authority.from <= activity.date) and is_in_order(day, authority.until)
  })
}

// Whether this person has no authority on this day or any later one.
pub fn Pupil.has_lost(self, name: Str, day: Date) -> Bool {
  claim result != meaning.is_still_a_signer(self, name, day)

  not @has_authority(name, authority => is_in_order(day, authority.until))
}

fn Pupil.has_authority(self, name: Str, suits: fn(Authority) -> Bool) -> Bool {
  @signers.any(signer => signer.name == name and signer.authority.any(spell => suits(spell)))
}
