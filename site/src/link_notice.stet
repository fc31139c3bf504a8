// Tells the player what was wrong with the link that the page was opened with.
import icons { Icon }
import ./kitchen
import ./link_form { Link }
import ./opening_link

// It never times out, since a link is often opened in a tab that's read later.
var open_notice = notice_for(opening_link.link)

fn notice_for(link: Link) -> Text? {
  kept = link.played.size.with_noun("stroke was", "strokes were")
  match try link.damage {
    :unknown_order => "That link's order isn't on the menu, so here's another."
    :not_ready => "That link's order isn't ready yet, so here's another."
    :unreadable_stroke => "That link was damaged. {kept} kept."
  }
}

// The notice is about the order that the page opened with.
task drop_stale_notice {
  first = kitchen.choice
  await until kitchen.choice != first
  @open_notice = none
}

// It takes up room of its own, where a toast would cover the buttons or the griddle.
pub view LinkNotice() {
  // By the first frame, a link's fragment may have scrolled the page past it.
  task come_into_view {
    _ = await Window.next_frame()
    if @open_notice is not none { Window.scroll_into_view("notice") }
  }

  if @open_notice is some(words) {
    <div id="notice" class="notice" role="alert">
      <p>{words}</p>
      <button class="ghost icon" aria-label="Dismiss" on.click={@open_notice = none}>
        <Icon name={icons.x}/>
      </button>
    </div>
  }
}
