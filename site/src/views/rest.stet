// The button and the dialog that settle all the open dates from some day on for one calendar.
import time
import widgets/dialog
import widgets/toasts
import ../desk
import ../formats/words
import ../rules/choices { Rest }
import ../rules/days { Day }
import ../rules/sides { Side }

pub view SettleRest() {
  var is_asking = false

  <button class="small" disabled={desk.open_count == 0} on.click={@is_asking = true}>
    "Settle the rest"
  </button>
  if @is_asking { <RestDialog on.close={@is_asking = false}/> }
}

fn day_in_period(date: time.Date?) -> Day? {
  day = try days.from_date(try date)
  if desk.period.has(day) { day } else { none }
}

fn dates(count: Int) -> Text { count.with_noun("date", "dates") }

view RestDialog(on.close) {
  var side = Side.director
  var entered: time.Date? = days.date(desk.period.first)
  var was_overtaken = false
  live from = day_in_period(@entered)
  live rest = @from.map(day => desk.choices.rest(desk.comparison, @side, day))
  live period = "{words.date(desk.period.first)} to {words.date(desk.period.last)}"

  fn confirm() {
    (some(day), some(announced)) = (@from, copy @rest) else return
    @was_overtaken = not desk.settle_rest(@side, day, announced.due)
    if @was_overtaken { return }
    open = match desk.open_count {
      0 => "None is"
      count => count.with_noun("date is", "dates are")
    }

    toasts.show("Settled {dates(announced.due.size)}. {open} still open.", kind: :success)
    on.close()
  }

  <dialog.Dialog aria-label="Settle the rest" on.close={on.close()}>
    <form on.submit={confirm()}>
      <h2>"Settle the rest"</h2>
      <fieldset>
        <legend>"Whose calendar to use"</legend>
        for option in Side.all {
          <label>
            <input type="radio" name="side" checked={option == @side} on.change={@side = option}/>
            "The {option.name}'s"
          </label>
        }
      </fieldset>
      <label>"From this day on" <input type="date" value={edit @entered}/></label>
      if @was_overtaken {
        <p class="alert warning" role="alert">
          "Nothing was settled, since another tab had changed these dates. Check the number again."
        </p>
      }
      if @rest is some(rest) {
        <Forecast rest={rest}/>
      } else if @entered is none {
        <p class="alert danger" role="alert">"Enter the day to start from."</p>
      } else {
        <p class="alert danger" role="alert">"That day is outside the period, {@period}."</p>
      }
      <footer>
        <button type="button" class="ghost" on.click={on.close()}>"Cancel"</button>
        <button class="primary" disabled={@rest?.due.is_empty() else true}>"Settle"</button>
      </footer>
    </form>
  </dialog.Dialog>
}

view Forecast(rest: Rest) {
  <div class="stack" role="status">
    if rest.due.is_empty() {
      <p><strong>"There's nothing to settle from that day on."</strong></p>
    } else {
      <p><strong>"This will settle {dates(rest.due.size)}."</strong></p>
      <p class="muted">
        "Where that calendar has no meeting, there will be none. Your own choices stay."
      </p>
    }
    if not rest.needing_yes.is_empty() {
      <p class="alert warning">
        "{dates(rest.needing_yes.size)} will stay open, since a canceled meeting comes back only if you choose it by itself."
      </p>
    }
    if not rest.reaching_back.is_empty() {
      <p class="alert warning">
        "{dates(rest.reaching_back.size)} will stay open, since one calendar has the meeting before that day."
      </p>
    }
  </div>
}
