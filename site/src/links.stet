// Keeps the game in the page's address, so that it outlasts a reload and can be sent to a friend.
import browser
import router
import widgets/toasts
import ./choices { Choice }
import ./days { Day }
import ./kitchen
import ./link_form { Link }
import ./wall_clock

// The link that the page was opened with, before the address is made to hold the game.
pub var opened = link_form.read_address(router.url, wall_clock.today())

// It never times out, since a link is often opened in a tab that's read later.
pub var open_notice = notice_for(@opened)

// The order whose game the address holds, once it holds one.
var addressed: Choice? = none

fn notice_for(link: Link) -> Text? {
  kept = link.played.size.with_noun("stroke was", "strokes were")
  match try link.damage {
    :unknown_order => "That link's order isn't on the menu, so here's another."
    :not_ready => "That link's order isn't ready yet, so here's another."
    :unreadable_stroke => "That link was damaged. {kept} kept."
  }
}

pub fn dismiss_notice() { @open_notice = none }

// The notice is about the order that the page opened with.
task drop_stale_notice {
  first = kitchen.choice
  await until kitchen.choice != first
  dismiss_notice()
}

// Opening another order is a step in the browser's history, so the game that it leaves isn't lost.
task follow_game {
  restart on kitchen.choice, kitchen.played

  address = link_form.for_game(kitchen.order.id, kitchen.played)
  is_another_order = @addressed is some(choice) and choice != kitchen.choice
  @addressed = kitchen.choice
  if is_another_order { router.step(address) } else { router.replace(address) }
}

task follow_back_and_forward {
  restart on router.url

  if router.arrival != :back_forward { return }
  (choice, played) = link_form.read_revisited(router.url, wall_clock.today()) else return
  @addressed = choice
  kitchen.open_game(choice, played)
}

// This is a port so that a test can refuse in the clipboard's place.
pub port Copier {
  write(text: Str) within forever -> copied | refused
}

pub data BrowserCopier {}

pub BrowserCopier is Copier {
  fn write(self, text: Str) -> Copier.write {
    claim (result == :copied) == (last Clipboard.write returned true)

    if await Clipboard.write(text) { :copied } else { :refused }
  }
}

pub action share() {
  skip if running

  // It says that the link was copied, and looks like a success, just when it was.
  claim before toasts.show(text, kind, _) {
    text.starts_with("Link copied") == (last Copier.write returned :copied)
      and (kind == :success) == (last Copier.write returned :copied)
  }

  if await Copier.write(window.location.href) is :copied {
    toasts.show("Link copied. Whoever opens it can replay your kottu.", kind: :success)
  } else {
    toasts.show("The link couldn't be copied. It's in the address bar too.", kind: :warning)
  }
}

// Unlike Share, this gives no stroke away.
pub action challenge(day: Day, best: Int) {
  skip if running

  claim before toasts.show(text, kind, _) {
    text.starts_with("Challenge copied") == (last Copier.write returned :copied)
      and (kind == :success) == (last Copier.write returned :copied)
  }

  score = "{best.with_noun("stroke", "strokes")}, par {days.par_on(day)}"
  link = "{window.location.origin}{window.location.pathname}{link_form.for_order("{day}")}"
  if await Copier.write("Kottu for {days.in_words(day)}: {score}. {link}") is :copied {
    toasts.show("Challenge copied. Its link gives no strokes away.", kind: :success)
  } else {
    toasts.show("The challenge couldn't be copied.", kind: :warning)
  }
}
