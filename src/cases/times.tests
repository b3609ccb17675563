// A time of day, which doesn't say which day it's on.
import ../samples { paper }
import ./zoo {
  Case, awaiting_ann, awaiting_either, back_by, back_moved_to, cleared_by_y1, detail_changed,
  kims_line, reasons, s1, slip_if_back_by, y1,
}

fn with_return_moved_to(back: Str) -> Case {
  detail_changed("back", "21:30", back, [y1(), s1(back_by("22:00"))])
}

test "a slip's signer is asked again if the return moves past their limit, even after midnight" {
  back = each("23:45", "00:15", "05:59")
  given = with_return_moved_to(back)
  unmet = "says yes only if back is by 22:00 (now \"{back}\")"
  expect kims_line(given) == "{awaiting_ann}; s1 (Ann, 2027-03-03) {unmet}"
  expect reasons(given)[1..]
    == ["The paper signed on 2027-03-03 {unmet}.", "This needs an answer from Ann."]
}

test "a return at 06:00 is taken to be on the activity's own day" {
  expect kims_line(with_return_moved_to("06:00")) == cleared_by_y1
}

test "a yearly consent covers a return after midnight only if its limit is after midnight too" {
  (back, latest) = each(("00:15", "22:00"), ("00:31", "00:30"), ("23:45", "00:30"))
  expect kims_line(detail_changed("back", back, back, [y1(back_by(latest))])) == awaiting_either
  expect kims_line(detail_changed("back", "00:15", "00:15", [y1(back_by("00:30"))]))
    == "{cleared_by_y1}; y1 (Bob, 2026-09-01) says yes only if back is by 00:30"
}

test "a time is printed with seconds only if it has any" {
  latest = each("15:00", "15:10:30", "15:00:00.100")
  expect reasons(back_moved_to("15:20", [paper("Pat", 3, :slip(slip_if_back_by(latest, "L1")))]))[0]
    == "The paper signed on 2027-03-03 says yes only if back is by {latest} (now \"15:20\")."
}

fn within_half_an_hour(was: Str, now: Str) -> Case {
  var given = detail_changed("back", was, now, [s1()])
  given.trip.rules.leeway["back"] = :minutes(30)
  given
}

test "leeway is measured within one day, so it spans 06:00 and not midnight" {
  past_midnight = within_half_an_hour("23:50", "00:10")
  expect kims_line(past_midnight) == awaiting_either
  expect reasons(past_midnight)[0]
    == `The paper signed on 2027-03-03 was for an earlier plan: `
      + `back was "23:50" and is now "00:10".`
  expect kims_line(within_half_an_hour("05:50", "06:10")) == "cleared   Kim: s1 (Ann, 2027-03-03)"
}
