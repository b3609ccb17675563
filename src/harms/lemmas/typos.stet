// Steps in the proofs of harms/typos.stet.
part of proved

proof fn who_goes(records: Records, today: Date, child: Size, listed: Size) {
  require child < records.pupils.size, listed < records.trip.current.activities.size

  spec trip = records.trip
  spec pile = mending_spec.pile_of(trip, records.pupils[child], today)
  spec activity = trip.current.activities[listed]

  claim if clear(records, today, keep_going: true) returns outcome {
    (outcome.rosters[listed].entries[child].status is :cleared(_))
      == entry_spec.is_cleared(trip, pile, activity, today)
  }
}

proof fn a_mistyped_no_might_stand(
  trip: Trip,
  pile: Pile,
  no: Paper,
  activity: Activity,
  today: Date,
) {
  require meaning.objects_to(trip, no, activity) or is_a_garbled_no(trip, no, activity)
  require is_a_guardian_or_misspelled(pile.pupil, no.signer, activity)
  require every paper in pile.sound { not could_end(paper, no, activity) }
  claim mending_spec.might_stand(trip, pile, no, activity, today)

  says: Statement = match no.says {
    :refusal(note) if is_a_garbled_no(trip, no, activity) =>
      :refusal(Refusal { of: :activities([activity.id]), until: note.until })
    :slip(slip) => :slip(Slip { plan: slip.plan, no: [activity.id] })
    else => no.says
  }

  meant = Paper { ..no, signed: min(no.signed, today), says }
  prove mending_spec.could_be_from(trip, no, meant.signed, today)
  prove mending_spec.could_say(trip, pile.pupil, no, meant, activity)
  prove meaning.objects_to(trip, meant, activity)
  prove if mending_spec.is_on_record(pile.pupil, no.signer) {
    meaning.is_standing_no(trip, pile, meant, activity)
  }
}
