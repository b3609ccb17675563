import ./samples { at_most, by_time, park, with_detail }

fn meets(value: Str, limit: Limit) -> Bool {
  unmet(Map.of_pairs([("x", limit)]), with_detail(park(), "x", value)).is_empty()
}

test "an amount may reach its ceiling" {
  expect meets(each("10", "10.0", "10.00", "9.99", "0", "-20.00"), at_most(10.00))
  expect not meets(each("10.01", "100"), at_most(10.00))
}

test "a time may reach its limit" {
  expect meets(each("15:10", "15:10:00", "15:09:59", "06:00"), by_time("15:10"))
  expect not meets(each("15:10:01", "15:11", "16:00"), by_time("15:10"))
}

test "a time before 06:00 meets only a limit that's before 06:00 too" {
  stated = each("00:00", "00:15", "05:59:59")
  expect not meets(stated, by_time(each("06:00", "15:10", "23:59:59")))
  expect meets(stated, by_time("05:59:59"))
}

test "a text has to be exact" {
  expect meets("Ms Hill", :exactly("Ms Hill"))
  expect not meets(each("ms hill", "Ms Hill ", "Ms Hillary", ""), :exactly("Ms Hill"))
  expect not meets("10", :exactly("10.00"))
}

test "a detail that can't be measured meets no limit" {
  expect not meets(each("free", "", "1.200", "+4.00", "$5", "1e0", "09:00"), at_most(10.00))
  expect not meets(each("3pm", "", "3:00", "14:00-15:00", "24:00", "9.00"), by_time("15:10"))
}

test "a missing detail meets no limit" (limit: Limit) {
  expect unmet(Map.of_pairs([("lunch", limit)]), park())
    == [Condition { detail: "lunch", limit, now: none }]
}

test "a limit is read from JSON" {
  (text, limit) = each(
    (`{"at_most": 10.00}`, at_most(10.00)),
    (`{"at_most": 10}`, at_most(10.00)),
    (`{"at_most": "-2.5"}`, at_most(-2.50)),
    (`{"by": "15:10"}`, by_time("15:10")),
    (`{"is": "Ms Hill"}`, :exactly("Ms Hill")),
  )

  expect json.decode_strict<Limit>(text) == limit
  expect json.decode_strict<Limit>(json.encode(limit)) == limit
}

test "a limit that isn't an amount or a time isn't read" {
  text = each(
    `{"at_most": "free"}`,
    `{"at_most": 10.005}`,
    `{"at_most": 1.200}`,
    `{"at_most": "+4.00"}`,
    `{"at_most": null}`,
    `{"by": "3pm"}`,
    `{"by": "24:00"}`,
    `{"by": 1510}`,
    `{"by": "15:10", "is": "15:00"}`,
    "\{}",
  )

  expect json.decode_strict<Limit>(text) fails _
}

fn mentions_pat(detail: Str, text: Str) -> Bool {
  Condition { detail, limit: :exactly(text), now: none }.mentions("Pat")
}

test "a condition mentions a name that isn't part of a longer word" {
  expect mentions_pat("driver", each("Pat", "Pat's aunt", "Pat’s aunt", "Patty or Pat", "(Pat)"))
  expect mentions_pat(each("Pat drives", "with_Pat"), "yes")
  expect not mentions_pat("place", each("Patio", "StPat", "pat", "Pa", ""))
}
