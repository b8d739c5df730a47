// The top of the page: its name, the period, and Undo.
import icons { Icon }
import time
import widgets/toasts
import ../desk
import ../rules/days { ComparedPeriod, Period }

pub view Masthead() {
  <header class="masthead">
    <h1><Icon name={icons.calendar_sync}/>"Repeating Calendars Compared"</h1>
    <div class="tools">
      <PeriodFields/>
      <button
        class="icon ghost"
        aria-label="Undo"
        data-tip="Undo"
        disabled={not desk.can_undo}
        on.click={desk.undo()}
      >
        <Icon name={icons.undo_2}/>
      </button>
      <button
        class="icon ghost"
        aria-label="Redo"
        data-tip="Redo"
        disabled={not desk.can_redo}
        on.click={desk.redo()}
      >
        <Icon name={icons.redo_2}/>
      </button>
    </div>
  </header>
}

// The fields have vars of their own, since a period is often invalid on its way to a new one.
view PeriodFields() {
  var first: time.Date? = days.date(desk.period.first)
  var last: time.Date? = days.date(desk.period.last)
  live entered = period_between(@first, @last)
  live is_new = @entered is some(period) and period != desk.period

  task follow_undo {
    restart on desk.period

    @first = days.date(desk.period.first)
    @last = days.date(desk.period.last)
  }

  fn apply() {
    reopened = desk.set_period(@entered else return)
    if reopened == 0 { return }
    dates = reopened.with_noun("settled date is", "settled dates are")
    toasts.show(
      "{dates} open again, since this period pairs the meetings another way.",
      kind: :warning,
      duration: 20s,
    )
  }

  <form class="period" on.submit={apply()}>
    <label>"From" <input type="date" value={edit @first}/></label>
    <label>"through" <input type="date" value={edit @last}/></label>
    <button class.primary={@is_new} disabled={not @is_new}>"Compare"</button>
    if @entered is none {
      <small class="danger" role="alert">"Choose from one day to two years."</small>
    }
  </form>
}

fn period_between(first: time.Date?, last: time.Date?) -> ComparedPeriod? {
  ComparedPeriod.of(Period {
    first: try days.from_date(try first),
    last: try days.from_date(try last),
  })
}
