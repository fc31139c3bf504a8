import ./helpers { dated }

// What a link opens on 1 March 2027.
fn opened_by(name: Str) -> Text {
  link = read_link(name, "xC", dated("2027-03-01"))
  link.choice?.order().id else link.damage?.name else "nothing"
}

test opened_by {
  "today"       => "2027-03-01"
  "today)."     => "2027-03-01"
  "2027-01-01"  => "2027-01-01"
  "2027-03-01." => "2027-03-01"
  "2027-03-02"  => "2027-03-02"
  "2027-03-03"  => "not_ready"
  "2028-02-29"  => "not_ready"
  "9999-12-31"  => "not_ready"
  "2026-12-31"  => "unknown_order"
  "2027-02-29"  => "unknown_order"
  "2027-13-01"  => "unknown_order"
  "2027-3-1"    => "unknown_order"
  "2027-+3-01"  => "unknown_order"
  "2027/03/01"  => "unknown_order"
  "20270301"    => "unknown_order"
  "02027-03-01" => "unknown_order"
  "2027-03-01T" => "unknown_order"
  " 2027-03-01" => "unknown_order"
  "2027-03-0"   => "unknown_order"
  "Today"       => "unknown_order"
  "egg"         => "egg"
  ""            => "nothing"
}

test "there's no order for today on a clock that's set before 2027" {
  expect read_link("today", "", Date { year: 2026, month: 12, day: 31 }).damage == :unknown_order
}

test "a link is read whole, however many times its & was escaped" {
  expect parameter("/?order=egg&{"amp;".repeat(100_000)}strokes=sC2", "strokes") == "sC2"
}

test "a link that's written is read back as the same game" {
  (today, played) = (dated("2027-03-01"), orders.steps("sC2-xC"))
  expect "{for_game("egg", played)}" == "?order=egg&strokes=sC2-xC"
  expect read_address("/{for_game("egg", played)}", today) == Link { choice: :listed(1), played }
  expect read_address("/{for_order("2027-03-01")}", today) == Link { choice: :daily(today) }
}

test "a game that's come back to opens even if its date is now past tomorrow" {
  expect read_revisited("/?order=2027-03-03&strokes=xC", dated("2027-03-01"))
    == (Choice.daily(dated("2027-03-03")), orders.steps("xC"))
}
