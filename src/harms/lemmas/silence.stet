// Steps in the proofs of harms/silence.stet.
part of proved

proof fn every_paper_counts(records: Records, today: Date, child: Size, listed: Size) {
  require child < records.pupils.size, listed < records.trip.current.activities.size

  spec pile = mending_spec.with_every_paper(records.pupils[child])
  spec activity = records.trip.current.activities[listed]

  claim if clear(records, today) returns outcome {
    entry_spec.is_entry(records.trip, pile, activity, today, outcome.rosters[listed].entries[child])
      and notice_spec.reports_all(records.trip, pile, outcome.notices)
  }
}
