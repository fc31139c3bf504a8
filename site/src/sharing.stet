// Copies a link or a challenge for a friend, and says whether that worked.
import browser
import widgets/toasts
import ./daily
import ./days { Day }
import ./link_form

// This is a port so that a test can refuse in the clipboard's place.
pub port Copier {
  write(text: Str) within forever -> copied | refused
}

pub data BrowserCopier {}

pub BrowserCopier is Copier {
  fn write(self, text: Str) -> Copier.write {
    claim (result == :copied) == (last Clipboard.write returned true)

    if await Clipboard.write(text) { :copied } else { :refused }
  }
}

pub action share() {
  skip if running

  await copy_and_tell(:link, window.location.href)
}

// Unlike Share, this gives no stroke away.
pub action challenge(day: Day, best: Int) {
  skip if running

  score = "{best.with_noun("stroke", "strokes")}, par {days.par_on(day)}"
  link = "{window.location.origin}{window.location.pathname}{link_form.for_order(daily.id_of(day))}"
  await copy_and_tell(:challenge, "Kottu for {days.in_words(day)}: {score}. {link}")
}

type Shared = link | challenge

table report(shared: Shared, is_copied: Bool) -> Str {
  :link      | true  => "Link copied. Whoever opens it can replay your kottu."
  :link      | false => "The link couldn't be copied. It's in the address bar too."
  :challenge | true  => "Challenge copied. Its link gives no strokes away."
  :challenge | false => "The challenge couldn't be copied."
}

fn copy_and_tell(shared: Shared, text: Str) {
  // It says that the text was copied, and looks like a success, just when it was.
  claim before toasts.show(words, kind, _) {
    words.starts_with(if shared == :link { "Link copied" } else { "Challenge copied" })
        == (last Copier.write returned :copied)
      and (kind == :success) == (last Copier.write returned :copied)
  }

  is_copied = await Copier.write(text) is :copied
  toasts.show(report(shared, is_copied), kind: if is_copied { :success } else { :warning })
}
