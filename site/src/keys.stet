// Playing from the keyboard.
import widgets/shortcuts { Command }
import ./aiming
import ./grid { Line, lines }
import ./kitchen
import ./tally

pub type Wish = aim(Line) | strike | cancel | undo | start_over | hint

const aiming_commands: List<Command<Wish>> = lines.map(line => Command {
  id: Wish.aim(line),
  label: "Aim at {line.name()}",
  keys: line.mark().lower_ascii(),
})

// The help explains the ten aiming keys in a sentence, and lists the rest.
pub const listed: List<Command<Wish>> = [
  Command { id: Wish.strike, label: "Play the stroke", keys: "enter" },
  Command { id: Wish.cancel, label: "Put the blades down", keys: "escape" },
  Command { id: Wish.undo, label: "Undo", keys: "z" },
  Command { id: Wish.start_over, label: "Start over", keys: "r" },
  Command { id: Wish.hint, label: "Hint", keys: "h" },
]

var listener = shortcuts.Listener()

pub fn press(event: KeyEvent) {
  if tally.offered is none { press_in_play(event) } else { press_during_offer(event) }
}

// Enter is left for the button that has the focus, unless the blades hover.
live commands_in_play = aiming_commands + listed.filter(command => match command.id {
  :strike => aiming.poised is not none
  :cancel => aiming.can_put_down
  else => true
})

fn press_in_play(event: KeyEvent) {
  wish = @listener.press(event, @commands_in_play) else return

  // An Enter that's still held may have been meant for a button that it has already pressed.
  if wish == :strike and event.repeat { return }
  grant(wish)
}

// Enter is always left for the button that has the focus. The offer may be covering the advice, so
// any other wish puts it away, and Escape then does nothing more.
fn press_during_offer(event: KeyEvent) {
  commands = aiming_commands + listed.filter(command => command.id != :strike)
  wish = @listener.press(event, commands) else return
  tally.put_offer_away()
  if wish != :cancel { grant(wish) }
}

fn grant(wish: Wish) {
  match wish {
    :aim(line) => aiming.aim_at(line)
    :strike => aiming.strike_poised()
    :cancel => aiming.put_down()
    :undo => kitchen.take_back()
    :start_over => kitchen.start_over()
    :hint => aiming.ask_for_hint()
  }
}
