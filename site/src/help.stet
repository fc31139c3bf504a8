// The rules, in a dialog.
import icons { Icon }
import widgets/shortcuts
import ./dialog_frame { DialogFrame }
import ./keys

pub view Help() {
  var is_open = false

  <button class="ghost icon" aria-label="How to play" on.click={@is_open = true}>
    <Icon name={icons.circle_question_mark}/>
  </button>
  if @is_open {
    <DialogFrame title="How to make kottu" on.close={@is_open = false}>
      <p>
        "Kottu roti is Sri Lanka's loudest street food: flatbread, egg and vegetables, chopped and tossed on a griddle with two steel scrapers."
      </p>
      <div class="rules">
        <Rules/>
        <Rule title="Take a stroke out" class="whole-row">
          "Tap a stroke in the tally, under the buttons, and choose Take out. The game is then as if you'd played only the others. "
          "It's free, it earns the stars if it serves the order, and Undo brings the stroke back."
        </Rule>
        <DailyRules/>
        <Rule title="Keys">
          "Press A–E or 1–5 to aim a chop. Press it again to open the blades for a sweep onto that line, and again to open them wider. "
          "Enter also plays a hinted stroke, and Escape puts the hint away. "
          "Tab to a stroke in the tally, and Delete or Backspace takes it out."
        </Rule>
        <shortcuts.Sheet commands={keys.listed}/>
      </div>
    </DialogFrame>
  }
}

view Rules() {
  <Rule title="Chop">
    "Tap a letter or a number on the rim. Every piece on that line is halved, and the halves land on either side. "
    "At the edge, one half stays put. A single bite is too small to halve."
  </Rule>
  <Rule title="Sweep">
    "Drag across the iron. The other blade mirrors yours, and everything between them piles up on the line where you let go. "
    "Drag off the griddle to cancel."
  </Rule>
  <Rule title="Cook">
    "After each stroke, whatever rests on a glowing square cooks one step. "
    "The ticket says how many steps each ingredient needs. Any more, and it burns."
  </Rule>
  <Rule title="Serve">
    "Make one heap for each plate, anywhere on the griddle, with the same bites of each ingredient and nothing raw or burned. "
    "Par earns three stars, and up to two strokes more earns two."
  </Rule>
}

view DailyRules() {
  <Rule title="Daily orders">
    "The menu has a new order every day, the same for everyone, with a par from 3 on Monday to 6 at the weekend. Its calendar has the earlier ones. "
    "Once you've served one, Challenge copies your best score and a link that gives no strokes away."
  </Rule>
  <Rule title="Your streak">
    "A day counts if you serve its order before midnight, where you are. Serving it later still earns its stars. "
    "Your streak is the run of counted days up to today, or up to yesterday until you've served today's."
  </Rule>
}

view Rule(title: Str, children: view(), ...div) {<div ...><h3>{title}</h3><p>children()</p></div>}
