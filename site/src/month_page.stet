// The calendar of daily orders, a month at a time.
import icons { Icon }
import time { Date }
import widgets/list_keys
import ./days { Day, first_day }
import ./kitchen
import ./stars

// The calendar offers the days from the first to today.
fn nearest_offered(date: Date?, today: Day) -> Day {
  claim result <= today

  day = Day.of(date else today) else first_day
  if day <= today { day } else { today }
}

// Left and Right go by a day, Up and Down by a week, and the page keys by a month. Home and End go
// to the month's ends.
fn day_after_key(key: Str, from: Day, today: Day) -> Day? {
  along_week = list_keys.move_for(key, :row)
  stride = if along_week is none { 7 } else { 1 }
  wanted = match try (along_week else list_keys.move_for(key, :column)) {
    :previous => from.plus_days(-stride)
    :next => from.plus_days(stride)
    :previous_page => from.plus_months(-1)
    :next_page => from.plus_months(1)
    :first => some(from.with_day(1))
    :last => some(from.with_day(31))
  }

  nearest_offered(wanted, today)
}

pub view MonthPage(today: Day, on.choose: (Day, PointerEvent)) {
  // It opens at an earlier day that's being cooked, and otherwise follows today until it's moved.
  var moved_to: Date? = if kitchen.choice is :daily(day) and day < today { day } else { none }

  // This picks the month, and is the one day that Tab stops at.
  live cursor = nearest_offered(@moved_to, today)
  live month = @cursor.year_month()

  fn press(event: KeyEvent) {
    if event.alt or event.ctrl or event.meta { return }
    day = day_after_key(event.key, @cursor, today) else return
    event.prevent_default()
    @moved_to = day
    Window.focus("day-{day.day}")
  }

  <div class="calendar">
    // A disabled button would lose the keyboard's focus at the last month.
    <header>
      <button
        class="ghost icon"
        aria-label="Previous month"
        aria-disabled={@month == first_day.year_month()}
        on.click={@moved_to = @cursor.plus_months(-1)}
      >
        <Icon name={icons.chevron_left}/>
      </button>
      <h3 id="month" aria-live="polite">{days.month_in_words(@cursor)}</h3>
      <button
        class="ghost icon"
        aria-label="Next month"
        aria-disabled={@month == today.year_month()}
        on.click={@moved_to = @cursor.plus_months(1)}
      >
        <Icon name={icons.chevron_right}/>
      </button>
    </header>
    <div class="days" role="group" aria-labelledby="month" on.keydown={press(event)}>
      for name in days.weekday_names { <small aria-hidden="true">{name[..2]}</small> }
      for blank in 1..@month.first_day().weekday() { <span></span> }
      for date in @month.first_day().through(@month.last_day()) key date.day {
        if date <= today and Day.of(date) is some(day) {
          <DayButton
            day={day}
            tabindex={if day == @cursor { 0 } else { -1 }}
            aria-current={if day == today { "date" }}
            on.focus={if day != @cursor { @moved_to = day }}
            on.click={on.choose((day, event))}
          />
        } else {
          <span class="to-come" aria-hidden="true">"{date.day}"</span>
        }
      }
    </div>
  </div>
}

view DayButton(day: Day, ...button) {
  live earned = kitchen.all_scores.stars(:daily(day))

  <button
    id="day-{day.day}"
    class="plain day"
    class.current={kitchen.choice == :daily(day)}
    aria-label="{days.with_weekday(day)}, {stars.in_words(@earned)}"
    ...
  >
    "{day.day}"
    <span class="earned" class.some={@earned > 0}>{stars.row(@earned)}</span>
  </button>
}
