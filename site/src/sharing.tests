import test_tabs { css, role, wait }
import ./player { chop, notices, open_stall, play_hints, said }

with test_tabs

test "a friend who opens a shared link can replay it, but isn't given its stars" {
  set_time_limit(120s)
  tab = open_stall()
  chop(tab, "A")
  chop(tab, "C")
  tab.click("Share")
  expect tab.copied()?.ends_with("/?order=plain&strokes=xA-xC") == true
  expect notices(tab) == ["Link copied. Whoever opens it can replay your kottu."]

  friend = open_stall(tab.address(), browser: "friend")
  wait(2500ms)
  expect said(friend) == "Served in 2 strokes. The head cook takes 1."
  friend.click("Replay")
  expect friend.is_visible("Stop") and friend.texts(css(".total")) == ["★ 0"]
}

test "Share copies the game and not the damaged link that began it, whose notice stays" {
  set_time_limit(120s)
  damaged = "That link was damaged. 1 stroke was kept."
  tab = open_stall("/?order=egg&strokes=sC2-zz")
  expect notices(tab) == [damaged]
  chop(tab, "C")
  tab.click("Share")
  expect tab.copied()?.ends_with("?order=egg&strokes=sC2-xC") == true
  expect notices(tab) == [damaged, "Link copied. Whoever opens it can replay your kottu."]
}

type RefusingCopier {}

RefusingCopier is Copier {
  fn write(self, _text: Str) -> Copier.write { :refused }
}

test "Share says so when the clipboard refuses the link" with Copier = RefusingCopier {} {
  tab = open_stall("/?order=plain&strokes=xC")
  tab.click("Share")
  expect notices(tab) == ["The link couldn't be copied. It's in the address bar too."]
}

test "Challenge copies my best and a bare link, and isn't offered to a friend who has no score" {
  set_time_limit(120s)
  tab = open_stall("/?order=today")
  play_hints(tab, 3)
  tab.click("Share")
  shared = tab.copied() else ""
  (site, _) = shared.cut('?')
  tab.click("Challenge")
  expect tab.copied() == "Kottu for 1 March 2027: 3 strokes, par 3. {site}?order=2027-03-01"
  expect notices(tab).has("Challenge copied. Its link gives no strokes away.")

  expect shared.ends_with(tab.address())
  friend = open_stall(tab.address(), browser: "friend")
  friend.click("Replay")
  expect friend.is_visible("Stop") and not friend.is_visible("Challenge")
  friend.click("Menu")
  expect friend.texts(css(".today .stars, .daily dd")) == ["☆☆☆", "0 days", "★ 0"]
}

test "Challenge gives my best rather than the game's strokes, and only on a served daily order" {
  set_time_limit(120s)
  tab = open_stall("/?order=plain&strokes=xC")
  tab.store(:local, "scores", `{"fewest":{"plain":1,"2027-01-04":7}}`)
  expect tab.is_visible("Share") and not tab.is_visible("Challenge")
  tab.visit("/?order=2027-01-04&strokes=sC1-s31-xC#friend")
  tab.click("Challenge")
  copied = tab.copied() else ""
  expect copied.starts_with("Kottu for 4 January 2027: 7 strokes, par 3. http")
  expect copied.ends_with("/?order=2027-01-04")
  tab.click("Undo")
  expect not tab.is_visible(role(:button, "Challenge"))
}

test "Challenge says so when the clipboard refuses it" with Copier = RefusingCopier {} {
  tab = open_stall("/?order=today")
  play_hints(tab, 3)
  tab.click("Challenge")
  expect notices(tab) == ["The challenge couldn't be copied."]
}
