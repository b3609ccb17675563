// Keeping going past a mistyped paper sends a child wrongly, or leaves one behind.
part of proved

pub proof fn keeping_going_changes_no_other_answer(records: Records, today: Date) {
  claim if clear(records, today) returns strict {
    clear(records, today, keep_going: true) returns lenient and identical(lenient, strict)
  }

  claim if clear(records, today, keep_going: true) fails BadRecords(bad) {
    clear(records, today) fails BadRecords(same) and same.mistakes == bad.mistakes
  }
}

// My child's entry is the same in any two classes on the same trip, whatever the others have filed.
pub proof fn another_childs_mistake_never_changes_my_entry(
  records: Records,
  other: Records,
  today: Date,
  child: Size,
  listed: Size,
) {
  require identical(other.trip, records.trip), listed < records.trip.current.activities.size
  require child < records.pupils.size, child < other.pupils.size
  require identical(other.pupils[child], records.pupils[child])

  claim if clear(records, today, keep_going: true) returns one
      and clear(other, today, keep_going: true) returns two {
    identical(one.rosters[listed].entries[child], two.rosters[listed].entries[child])
  }
}

// My child goes only if the papers without mistakes would send them by themselves.
pub proof fn nobody_goes_on_a_mistyped_paper(
  records: Records,
  today: Date,
  child: Size,
  listed: Size,
) {
  require child < records.pupils.size, listed < records.trip.current.activities.size

  spec pupil = records.pupils[child]
  spec whole = mending_spec.with_every_paper(pupil)
  spec activity = records.trip.current.activities[listed]

  claim if clear(records, today, keep_going: true) returns outcome
      and outcome.rosters[listed].entries[child].status is :cleared(_) {
    any paper in pupil.papers {
      mistake_spec.is_sound_paper(records.trip, pupil, paper, today)
        and meaning.is_valid_yes(records.trip, whole, paper, activity)
    }
  }

  who_goes(records, today, child, listed)
  pile = mending_spec.pile_of(records.trip, pupil, today)
  prove every paper in pile.sound {
    if meaning.is_valid_yes(records.trip, pile, paper, activity) {
      meaning.is_valid_yes(records.trip, whole, paper, activity)
    }
  }
}

// If I'm a guardian for good, and have never said yes on another slip or withdrawn anything,
// my no keeps my child behind however it was typed, and whatever anyone else has signed.
pub proof fn a_typo_never_loses_my_no(
  records: Records,
  today: Date,
  child: Size,
  listed: Size,
  no: Paper,
) {
  require child < records.pupils.size, listed < records.trip.current.activities.size

  spec trip = records.trip
  spec pupil = records.pupils[child]
  spec activity = trip.current.activities[listed]

  require is_among(pupil.papers, no)
  require meaning.objects_to(trip, no, activity) or is_a_garbled_no(trip, no, activity)
  require is_a_guardian_or_misspelled(pupil, no.signer, activity)
  require every paper in pupil.papers { identical(paper, no) or not could_end(paper, no, activity) }

  claim if clear(records, today, keep_going: true) returns outcome {
    outcome.rosters[listed].entries[child].status is not :cleared(_)
  }

  who_goes(records, today, child, listed)
  pile = mending_spec.pile_of(trip, pupil, today)
  if mistake_spec.is_sound_paper(trip, pupil, no, today) {
    prove meaning.is_standing_no(trip, pile, no, activity)
  } else {
    a_mistyped_no_might_stand(trip, pile, no, activity, today)
  }
}

spec fn is_a_guardian_or_misspelled(pupil: Pupil, name: Str, activity: Activity) -> Bool {
  not mending_spec.is_on_record(pupil, name) or any signer in pupil.signers {
    signer.name == name
      and any spell in signer.authority { spell.from <= activity.date and spell.until is none }
  }
}

spec fn could_end(paper: Paper, no: Paper, activity: Activity) -> Bool {
  paper.signer == no.signer and (paper.says is :withdrawal(_) or meaning.says_yes(paper, activity))
}

// Whether the paper says no to something that doesn't exist, and that may be this activity.
spec fn is_a_garbled_no(trip: Trip, paper: Paper, activity: Activity) -> Bool {
  match paper.says {
    :slip(slip) => any id in slip.no { mending_spec.is_in_no_plan(trip, id) }
    :refusal(note) =>
      meaning.lasts_to(note.until, activity.date) and has_an_unknown_name(trip, note)
    :yearly(_) | :withdrawal(_) => false
  }
}

spec fn has_an_unknown_name(trip: Trip, note: Refusal) -> Bool {
  match note.of {
    :everything => false
    :kinds(kinds) => any kind in kinds { not trip.rules.kinds.has(kind) }
    :activities(ids) => any id in ids { mending_spec.is_in_no_plan(trip, id) }
  }
}

// If my mistyped paper would keep my child behind once it's mended, it does so already. `meant` is
// the paper as it should have been typed.
pub proof fn my_no_holds_wherever_it_would_once_mended(
  records: Records,
  today: Date,
  child: Size,
  listed: Size,
  typed: Paper,
  meant: Paper,
) {
  require child < records.pupils.size, listed < records.trip.current.activities.size

  spec trip = records.trip
  spec pupil = records.pupils[child]
  spec pile = mending_spec.pile_of(trip, pupil, today)
  spec activity = trip.current.activities[listed]

  require is_among(pile.set_aside, typed)
  require meant.id == typed.id, meant.signer == typed.signer
  require meant.signed <= today, meant.signed == typed.signed or today < typed.signed
  require meant.says is :refusal(note) and mends(trip, pupil, typed, note)
  require meaning.is_standing_no(trip, pile, meant, activity)

  claim if clear(records, today, keep_going: true) returns outcome {
    outcome.rosters[listed].entries[child].status is not :cleared(_)
  }

  who_goes(records, today, child, listed)
  if typed.says is not :withdrawal(_) { return }

  // The paper is read as a refusal that's at least as hard to end as the one that was meant.
  widest = Paper { ..meant, says: :refusal(Refusal { of: :everything }) }
  prove mending_spec.could_be_from(trip, typed, widest.signed, today)
  prove mending_spec.could_say(trip, pupil, typed, widest, activity)
  prove meaning.is_standing_no(trip, pile, widest, activity)
  prove mending_spec.might_stand(trip, pile, typed, activity, today)
}

// Whether the paper may have been meant as this note, whatever the note refuses.
spec fn mends(trip: Trip, pupil: Pupil, typed: Paper, note: Refusal) -> Bool {
  match typed.says {
    :withdrawal(written) => note.until is none and any yes in pupil.papers {
      yes.id == written.refusal and yes.says is :slip(_) | :yearly(_)
    }
    :refusal(written) => note.until == written.until and has_an_unknown_name(trip, written)
    :slip(_) | :yearly(_) => false
  }
}

// If an activity is past a limit on my mistyped yearly consent, my child goes only on a slip, or on
// someone else's consent.
pub proof fn a_typo_never_loses_my_limit(
  records: Records,
  today: Date,
  child: Size,
  listed: Size,
  mine: Paper,
) {
  require child < records.pupils.size, listed < records.trip.current.activities.size

  spec trip = records.trip
  spec pupil = records.pupils[child]
  spec activity = trip.current.activities[listed]

  require is_among(mending_spec.pile_of(trip, pupil, today).set_aside, mine)
  require mine.says is :yearly(_), not meaning.meets_conditions(mine, activity)

  claim if clear(records, today, keep_going: true) returns outcome
      and outcome.rosters[listed].entries[child].status is :cleared(_) {
    any other in pupil.papers {
      meaning.would_be_valid(trip, pupil, other, activity)
        and meaning.meets_conditions(other, activity)
        and (other.says is :slip(_) or other.signer != mine.signer)
    }
  }

  who_goes(records, today, child, listed)
}

// If the sound papers send my child, a mistyped one with no refusal or condition doesn't stop them.
pub proof fn a_mistyped_yes_leaves_nobody_behind(
  records: Records,
  today: Date,
  child: Size,
  listed: Size,
) {
  require child < records.pupils.size, listed < records.trip.current.activities.size

  spec trip = records.trip
  spec pupil = records.pupils[child]
  spec activity = trip.current.activities[listed]
  spec pile = mending_spec.pile_of(trip, pupil, today)

  require meaning.may_go(trip, Pile { ..pile, set_aside: [] }, activity)
  require every paper in pile.set_aside {
    paper.says is not :refusal(_)
      and not mending_spec.withdraws_a_yes(pupil, paper)
      and (if paper.says is :slip(slip) { slip.no.is_empty() and slip.only_if.is_empty() })
      and if paper.says is :yearly(given) { given.only_if.is_empty() }
  }

  claim if clear(records, today, keep_going: true) returns outcome {
    outcome.rosters[listed].entries[child].status is :cleared(_)
  }

  who_goes(records, today, child, listed)
}
