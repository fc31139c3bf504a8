import icons { Icon }
import widgets/toasts
import widgets/tooltips
import ./address  // Nothing calls it, but its tasks start with the page.
import ./aiming
import ./click_shield { ClickShield }
import ./heap_list { HeapList }
import ./help { Help }
import ./keys
import ./kitchen
import ./menu_card { MenuCard }
import ./paint/scene
import ./paint/steel
import ./scores
import ./sharing { BrowserCopier, Copier }
import ./sound { Loudspeaker }
import ./stove { Stove }
import ./streaks
import ./tally
import ./ticket { Ticket }
import ./web_audio { WebAudio }

with Loudspeaker = WebAudio {}
with Copier = BrowserCopier {}

// Nothing gets round the switch to the loudspeaker.
claim never uses Loudspeaker except [sound.play]

// Every toast goes through the function that claims what it says.
claim never uses toasts.show except [sharing.copy_and_tell]

// Every preview goes through the function that claims which griddle and stroke it shows.
claim never uses steel.paint_landings except [scene.paint_cooking]

// Only playing a stroke or taking one out earns a star or a counted day, so a link or Undo can't.
claim never uses scores.Scores.record except [kitchen.strike, kitchen.take_out]
claim never uses streaks.CountedDays.record_serving except [kitchen.strike, kitchen.take_out]
claim never uses kitchen.strike except [aiming.release, aiming.strike_poised]
claim never uses kitchen.take_out except [tally.take_out]

view Page() {
  <div
    class="stall dark"
    role="presentation"
    style.min-height="max(100dvh, {stove.least_page_height}px)"
    on.keydown={keys.press(event)}
    on.click={tally.put_offer_away()}
  >
    <header>
      <h1>"Two Scrapers, " <span>"One Griddle"</span></h1>
      <div class="tools">
        <Help/>
        <SoundSwitch/>
        <MenuCard/>
      </div>
    </header>
    <main>
      <Ticket/>
      <Stove/>
      <HeapList/>
    </main>
    <ClickShield/>
    <toasts.ToastList/>
    <tooltips.Tooltips popup_class="tip"/>
  </div>
}

view SoundSwitch() {
  <button
    class="ghost icon"
    aria-label={if sound.is_on { "Turn the sound off" } else { "Turn the sound on" }}
    on.click={sound.toggle()}
  >
    <Icon name={if sound.is_on { icons.volume_2 } else { icons.volume_x }}/>
  </button>
}
