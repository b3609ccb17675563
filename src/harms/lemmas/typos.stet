// Steps in the proofs of harms/typos.stet.
part of proved

proof fn who_goes(records: Records, today: Date, child: Size, listed: Size) {
  require child < records.pupils.size, listed < records.trip.current.activities.size

  spec trip = records.trip
  spec kept = mending_spec.with_sound_papers(trip, records.pupils[child], today)
  spec set_aside = mending_spec.papers_set_aside(trip, records.pupils[child], today)
  spec activity = trip.current.activities[listed]

  claim if keep_going(records, today) returns outcome {
    (outcome.rosters[listed].entries[child].status is :cleared(_))
      == (meaning.may_go(trip, kept, activity, set_aside) and every paper in set_aside {
        not mending_spec.might_stand(trip, kept, paper, activity, today)
      })
  }

  if keep_going(records, today) returns decided {
    entry = decided.rosters[listed].entries[child]
    who_is_cleared(trip, kept, set_aside, activity, today, entry)
  }
}

proof fn who_is_cleared(
  trip: Trip,
  pupil: Pupil,
  set_aside: [Paper],
  activity: Activity,
  today: Date,
  entry: Entry,
) {
  require mending_spec.is_entry(trip, pupil, set_aside, activity, today, entry)
  claim (entry.status is :cleared(_))
    == (meaning.may_go(trip, pupil, activity, set_aside) and every paper in set_aside {
      not mending_spec.might_stand(trip, pupil, paper, activity, today)
    })
}

proof fn a_mistyped_no_might_stand(
  trip: Trip,
  pupil: Pupil,
  no: Paper,
  activity: Activity,
  today: Date,
) {
  require meaning.objects_to(trip, no, activity) or is_a_garbled_no(trip, no, activity)
  require is_a_guardian_or_misspelled(pupil, no.signer, activity)
  require every paper in pupil.papers { not could_end(paper, no, activity) }
  claim mending_spec.might_stand(trip, pupil, no, activity, today)

  says: Statement = match no.says {
    :refusal(note) if is_a_garbled_no(trip, no, activity) =>
      :refusal(Refusal { of: :activities([activity.id]), until: note.until })
    :slip(slip) => :slip(Slip { plan: slip.plan, no: [activity.id] })
    else => no.says
  }

  meant = Paper { ..no, signed: min(no.signed, today), says }
  prove mending_spec.could_be_from(trip, no, meant.signed, today)
  prove mending_spec.could_say(trip, no, meant, activity)
  prove meaning.objects_to(trip, meant, activity)
  prove if mending_spec.is_on_record(pupil, no.signer) {
    meaning.is_standing_no(trip, pupil, meant, activity)
  }
}
