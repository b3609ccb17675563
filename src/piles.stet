// Sorts a pupil's papers into those that are sound and those that are set aside for mending.
import time { Date }
import ./mistakes { Mistake }
import ./plans { Trip }
import ./pupils { Paper, Pupil }
import ./spec/mending_spec
import ./spec/mistake_spec

// Each of `pupil.papers` is in one of the two lists, just as it was typed. If the records have no
// mistakes, nothing is set aside.
pub data Pile {
  pupil: read Pupil,
  sound: List<read Paper>,
  // These give no permission, but a no or a limit on one can still keep the pupil behind.
  set_aside: List<read Paper>,
}

// `found` has the mistakes in the records. If there are none, the papers needn't be checked again.
pub fn sort_all(trip: Trip, roll: [Pupil], found: [Mistake], today: Date) -> List<Pile> {
  from roll
  proved require mistake_spec.points_to_the_papers(trip, roll, today, found)
  claim identical(result, roll.map(pupil => mending_spec.pile_of(trip, pupil, today)))

  roll.map(pupil => if found.is_empty() { all_sound(pupil) } else { sort(trip, pupil, today) })
}

// Takes every paper as sound, without checking it.
pub fn all_sound(pupil: Pupil) -> Pile {
  Pile { pupil, sound: pupil.papers.map(paper => paper), set_aside: [] }
}

fn sort(trip: Trip, pupil: Pupil, today: Date) -> Pile {
  from pupil
  claim identical(result, mending_spec.pile_of(trip, pupil, today))

  var sound = List<read Paper>(), set_aside = List<read Paper>()
  for at, paper in pupil.papers {
    invariant identical(sound, mending_spec.sound_among(trip, pupil, pupil.papers[..at], today))
    invariant identical(
      set_aside,
      mending_spec.mistyped_among(trip, pupil, pupil.papers[..at], today),
    )

    if mistakes.is_mistyped(trip, pupil, paper, today) {
      set_aside.push(paper)
    } else {
      sound.push(paper)
    }
  }

  Pile { pupil, sound, set_aside }
}
