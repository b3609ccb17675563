import ./samples { march, park, school_rules, with_detail }

fn changes_to_park(planned: Activity) -> List<Change> {
  needing_consent(school_rules(), park(), planned)
}

fn needs_consent(name: Str, value: Str) -> Bool {
  not changes_to_park(with_detail(park(), name, value)).is_empty()
}

test "an unchanged activity needs no fresh consent" (rules: Rules, activity: Activity) {
  expect needing_consent(rules, activity, activity).is_empty()
}

test "a detail with no leeway can't be changed, added or dropped" {
  expect changes_to_park(with_detail(park(), "place", "Oak Wood"))
    == [:detail(ChangedDetail { name: "place", was: "Elm Park", now: "Oak Wood" })]

  by_boat = with_detail(park(), "travel", "boat")
  expect changes_to_park(by_boat)
    == [:detail(ChangedDetail { name: "travel", was: none, now: "boat" })]
  expect needing_consent(school_rules(), by_boat, park())
    == [:detail(ChangedDetail { name: "travel", was: "boat", now: none })]
}

test "a detail that the school lets change needs nothing" {
  expect not needs_consent("teacher", "Mr Hill")
}

test "an amount may fall, or rise as far as its limit" {
  expect not needs_consent("cost", each("0", "5", "6.5", "7.00"))
  expect needs_consent("cost", "7.01")
}

test "the largest rise and fall are measured exactly" {
  (high, low) = ("92233720368547758.07", "-92233720368547758.07")
  expect is_within(:rise(2.00), high, low) and not is_within(:rise(2.00), low, high)
}

test "a time may move either way as far as its limit" {
  expect not needs_consent("back", each("14:30", "15:30"))
  expect needs_consent("back", each("14:29", "15:31", "15:30:01"))
}

test "a change that can't be measured needs fresh consent" {
  expect needs_consent(each("cost", "back"), each("", "ask us", "$5.50", "1e30"))
}

// The claims read amounts and times with the same parsers as the code, so only tests check them.
test "an amount or a time that could be misread is never within its leeway" {
  expect needs_consent("cost", each("7.004", "5,50", "1,000", "5.00 each way", "5-9", "1e0"))
  expect needs_consent("back", each("03:20", "3:20", "15:20+02:00", "15:00-18:00", "24:00"))
}

test "a date may move only as far as the school allows" {
  moved = Activity { ..park(), date: march(22) }
  expect changes_to_park(moved) == [:moved(Moved { was: march(20), now: march(22) })]

  days = each(1, 2)
  rules = Rules { ..school_rules(), date_leeway_days: days }
  expect needing_consent(rules, park(), moved).is_empty() == (days == 2)
  expect needing_consent(rules, moved, park()).is_empty() == (days == 2)
}

test "gaining a kind needs fresh consent, and losing one doesn't" {
  paddling = Activity { ..park(), kinds: ["walk", "swimming"] }
  expect changes_to_park(paddling) == [:new_kind(NewKind { kind: "swimming" })]
  expect needing_consent(school_rules(), paddling, park()).is_empty()
}

test "a point between thousands, or a surcharge, isn't read as a fall in price" {
  (was, now) = each(("900", "1.200"), ("5.00", "+4.00"))
  expect not is_within(:rise(2.00), was, now)
}

// The ways in which a letter might give a price that was 900.
type Style =
  | plain
  | two_places
  | decimal_comma
  | comma_groups
  | point_groups
  | space_groups
  | currency
  | surcharge

type Tens = Int where 0 <= it <= 500

fn written(price: Int, style: Style) -> Text {
  match style {
    :plain => "{price}"
    :two_places => "{price}.00"
    :decimal_comma => "{price},00"
    :comma_groups => price.with_commas()
    :point_groups => price.with_commas().replace(",", ".")
    :space_groups => price.with_commas().replace(",", " ")
    :currency => "${price}"
    :surcharge => if price > 900 { "+{price - 900}" } else { "{price}" }
  }
}

test "however a price is written, a rise past the leeway needs consent" (tens: Tens, style: Style) {
  price = tens * 10
  is_allowed = is_within(:rise(50.00), "900", written(price, style))
  if price > 950 { expect not is_allowed }
  if price <= 950 and style is :plain | :two_places { expect is_allowed }
}

test "a new kind that's listed twice is one change" {
  expect changes_to_park(Activity { ..park(), kinds: ["swimming", "walk", "swimming"] })
    == [:new_kind(NewKind { kind: "swimming" })]
}
