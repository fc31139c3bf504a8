// Playing from the keyboard.
import widgets/shortcuts { Command }
import ./aiming
import ./grid { Line, lines }
import ./kitchen
import ./tally

pub type Wish = aim(Line) | strike | cancel | undo | start_over | hint

const aiming_commands: List<Command<Wish>> = lines.map(line => Command {
  id: Wish.aim(line),
  label: "Aim at {line.name()}",
  keys: line.mark().lower_ascii(),
})

// The help explains the ten aiming keys in a sentence, and lists the rest.
pub const listed: List<Command<Wish>> = [
  Command { id: Wish.strike, label: "Play the stroke", keys: "enter" },
  Command { id: Wish.cancel, label: "Put the blades down", keys: "escape" },
  Command { id: Wish.undo, label: "Undo", keys: "z" },
  Command { id: Wish.start_over, label: "Start over", keys: "r" },
  Command { id: Wish.hint, label: "Hint", keys: "h" },
]

var listener = shortcuts.Listener()

// Enter is left for the button that has the focus, unless the blades hover and there's no offer.
live commands = aiming_commands + listed.filter(command => match command.id {
  :strike => aiming.poised is not none and tally.offered is none
  :cancel => aiming.can_put_down or tally.offered is not none
  else => true
})

pub fn press(event: KeyEvent) {
  wish = @listener.press(event, @commands) else return

  // An Enter that's still held may have been meant for a button in the offer or the menu.
  if wish == :strike and event.repeat { return }

  // The offer may be covering the advice, so any wish puts it away. Escape then does nothing more.
  if tally.offered is not none {
    tally.put_offer_away()
    if wish == :cancel { return }
  }

  match wish {
    :aim(line) => aiming.aim_at(line)
    :strike => aiming.strike_poised()
    :cancel => aiming.put_down()
    :undo => kitchen.take_back()
    :start_over => kitchen.start_over()
    :hint => aiming.ask_for_hint()
  }
}
