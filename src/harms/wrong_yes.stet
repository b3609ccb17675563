// A child is sent on a yes that shouldn't count.
part of proved

pub proof fn nobody_goes_on_a_strangers_word(
  trip: Trip,
  pile: Pile,
  activity: Activity,
  today: Date,
) {
  claim if decide(trip, pile, activity, today).status is :cleared(_) {
    any paper in pile.sound {
      (paper.says is :yearly(_) or meaning.says_yes(paper, activity))
        and meaning.is_authorized(pile.pupil, paper.signer, paper.signed, activity)
    }
  }
}

// At a school that allows no leeway, a slip sends my child only to what a letter home described.
pub proof fn a_slip_never_covers_a_surprise(
  trip: Trip,
  pile: Pile,
  activity: Activity,
  today: Date,
) {
  require trip.rules.leeway.is_empty(), trip.rules.date_leeway_days == 0
  require every paper in pile.sound { paper.says is not :yearly(_) }

  claim if decide(trip, pile, activity, today).status is :cleared(_) {
    any paper in pile.sound {
      paper.says is :slip(slip)
        and slip.yes.has(activity.id)
        and any plan in [trip.current] + trip.earlier {
          plan.id == slip.plan and any told in plan.activities {
            told.id == activity.id
              and told.date == activity.date
              and (every kind in activity.kinds { told.kinds.has(kind) })
              and every name: Text { told.details.get(name) == activity.details.get(name) }
          }
        }
    }
  }

  given =
    pile.sound.first_where(paper => meaning.is_valid_yes(trip, pile, paper, activity)) else return
  :slip(answer) = given.says else return
  described = meaning.described_to(trip, answer, activity) else return
  prove every name: Text { meaning.detail_holds(trip.rules, described, activity, name) }
  prove every name: Text { described.details.get(name) == activity.details.get(name) }
}
