import test_tabs { wait }
import ./player { chop, open_stall }

// Stands in for the browser's sound. The tests read what was played from the port's calls.
type Listener { is_suspended: Bool = false }

Listener is Loudspeaker {
  fn wake(self) -> Loudspeaker.wake {
    if @is_suspended { :asleep } else { :awake }
  }

  fn play(self, _cues: [Cue], _bar_seconds: F64) {}
}

with test_tabs, Loudspeaker = Listener {}

fn heard() -> List<Cue> { Loudspeaker.play.calls.flat_map(call => call.args.cues) }

test "a stroke is heard as its blades land, unless the sound is off" {
  tab = open_stall()
  tab.click("Turn the sound off")
  chop(tab, "A")
  expect heard().is_empty()
  tab.click("Turn the sound on")
  chop(tab, "A")
  expect heard().map(cue => cue.delay.to_fixed(2)) == ["0.10", "0.20", "0.30"]
}

test "a replay plays a bar to count in, and then each stroke's bar" {
  set_time_limit(120s)
  tab = open_stall("/?order=egg&strokes=sC2-xC")
  tab.click("Replay")
  wait(3500ms)
  expect heard().count(cue => cue.hit.voice == :drum) == 12
  expect heard().filter(cue => cue.hit.voice == :scrape).map(cue => cue.hit.at) == [0.5 / 6.0]
  expect heard()
      .filter(cue => cue.hit.voice == :clang and cue.hit.force == 1.0)
      .map(cue => cue.hit.at)
    == [0.5, 1.5]
}

test "a replay's drums keep time, though they fall between frames" {
  set_time_limit(120s)
  tab = open_stall("/?order=egg&strokes=sC2-xC")
  tab.set_frame_rate(10)
  wait(500ms)
  tab.click("Replay")
  var times = List<F64>()
  for frame in 0..13 {
    wait(100ms)
    drums = heard().filter(cue => cue.hit.voice == :drum)
    for cue in drums[times.size..] { times.push(F64(frame) / 10.0 + cue.delay) }
  }

  expect times[..5].map(time => (time - times[0]).to_fixed(2))
    == ["0.00", "0.30", "0.45", "0.60", "0.90"]
}

test "turning the sound off silences a replay that's under way" {
  set_time_limit(120s)
  tab = open_stall("/?order=egg&strokes=sC2-xC")
  tab.click("Replay")
  wait(750ms)
  tab.click("Turn the sound off")
  so_far = heard().size
  wait(1500ms)
  expect so_far > 0 and heard().size == so_far and tab.is_visible("Stop")
}

test "the sound stays off after a reload" {
  tab = open_stall()
  tab.click("Turn the sound off")
  tab.reload()
  chop(tab, "A")
  expect heard().is_empty()
  tab.click("Turn the sound on")
  expect tab.is_visible("Turn the sound off")
}

test "nothing piles up while the browser has the sound suspended"
    with Loudspeaker = Listener { is_suspended: true } {
  set_time_limit(120s)
  tab = open_stall("/?order=egg&strokes=sC2-xC")
  tab.click("Replay")
  wait(3500ms)
  expect not Loudspeaker.wake.calls.is_empty() and heard().size == 0
}

test "a stroke that the loudspeaker sleeps through is dropped, and the next is heard" {
  tab = open_stall()
  Loudspeaker.wake.answer_next(each(:asleep, :timed_out))
  chop(tab, "A")
  expect heard().is_empty()
  chop(tab, "A")
  expect heard().map(cue => cue.delay.to_fixed(2)) == ["0.10", "0.20", "0.30"]
}
