// The dialog in which one event is entered or edited.
import icons { Icon }
import ../desk
import ../formats/draft { Draft, ExceptionDraft, Frequency }
import ../formats/words
import ../rules/days { Weekday }
import ../rules/notices { Entry }
import ../rules/series { Series }
import ../rules/sides { Side }
import ./notice_preview { NoticePreview }
import ./typed_work { TypingDialog }

// `adding_to` is none if the event is in a calendar already.
pub view EventForm(
  heading: Str,
  original: Series,
  adding_to: Side? = none,
  on.save: Series,
  on.close,
) {
  var draft = Draft.of(original)
  var advice = ""
  live entries: List<Entry> = [Entry.typed(@draft.series())] catch _ { [] }

  fn save() {
    series = @draft.series() catch mistake {
      @advice = mistake.message
      return
    }

    on.save(series)
  }

  <TypingDialog label={heading} is_typed={@draft != Draft.of(original)} on.close={on.close()}>
    <form on.submit={save()}>
      <h2>{heading}</h2>
      <label>"Title" <input value={edit @draft.title} autofocus/></label>
      <div class="thirds">
        <label>"First date" <input type="date" value={edit @draft.first}/></label>
        <label>"Hours" <input value={edit @draft.hours} placeholder="9am-10am, or all day"/></label>
        <label>"Place" <input value={edit @draft.place}/></label>
      </div>
      if original.zone is some(zone) {
        <p class="muted">"Its dates and hours are by the clock in {zone}."</p>
      }
      <RepeatFields draft={edit @draft}/>
      <Exceptions draft={edit @draft}/>
      <label>
        <input type="checkbox" checked={edit @draft.is_canceled}/>"The whole event is canceled"
      </label>
      if adding_to is some(side) { <NoticePreview side={side} entries={@entries}/> }
      if not @advice.is_empty() { <p class="alert danger" role="alert">{@advice}</p> }
      <footer>
        <button type="button" class="ghost" on.click={on.close()}>"Discard"</button>
        <button class="primary">"Save"</button>
      </footer>
    </form>
  </TypingDialog>
}

view RepeatFields(edit draft: Draft) {
  <div class="thirds">
    <label>
      "Repeats"
      <select value={edit @draft.frequency}>
        for frequency in Frequency.all {
          <option value={frequency.name}>{frequency.label}</option>
        }
      </select>
    </label>
    if @draft.frequency != :once {
      <label>
        "{@draft.frequency.unit} apart" <input inputmode="numeric" value={edit @draft.interval}/>
      </label>
      <label>"Until (optional)" <input type="date" value={edit @draft.last}/></label>
    }
  </div>
  if @draft.frequency == :weekly {
    <div class="chips" role="group" aria-label="Days of the week">
      for weekday in Weekday.all {
        <button
          type="button"
          class="small"
          aria-pressed={@draft.weekdays().has(weekday)}
          on.click={@draft.toggle_weekday(weekday)}
        >
          {weekday.label[..3]}
        </button>
      }
    </div>
  } else if @draft.frequency == :monthly {
    <div class="chips" role="group" aria-label="Day of the month">
      for option in @draft.month_day_options() key option {
        <button
          type="button"
          class="small"
          aria-pressed={@draft.month_days().has(option)}
          on.click={@draft.chosen_month_days = [option]}
        >
          "On {words.month_day(option)}"
        </button>
      }
    </div>
  }
}

view Exceptions(edit draft: Draft) {
  live planned = @draft.planned_days(desk.period)

  if @draft.frequency != :once {
    <fieldset>
      <legend>"Pick a date to skip or move it"</legend>
      if @planned.is_empty() {
        <p class="muted">"It has no dates in the period that's compared."</p>
      }
      <div class="chips dates" class.with-years={desk.period.spans_years()}>
        for day in @planned {
          <button
            type="button"
            class="small"
            aria-pressed={@draft.exceptions.any(it => it.planned == day)}
            on.click={@draft.toggle_exception(day)}
          >
            {words.date_in(desk.period, day)}
          </button>
        }
      </div>
    </fieldset>
  }
  for index, exception in @draft.exceptions {
    <ExceptionFields
      exception={edit @draft.exceptions[index]}
      on.remove={@draft.toggle_exception(exception.planned)}
    />
  }
}

view ExceptionFields(edit exception: ExceptionDraft, on.remove) {
  live date = words.date(@exception.planned)

  <div class="exception">
    <div class="row">
      <select aria-label="What happens on {@date}" value={edit @exception.action}>
        <option value="skip">"Skip"</option>
        <option value="move">"Move"</option>
      </select>
      {words.full_date(@exception.planned)}
      <button
        type="button"
        class="icon ghost end"
        aria-label="Remove the change on {@date}"
        on.click={on.remove()}
      >
        <Icon name={icons.x}/>
      </button>
    </div>
    if @exception.action == :move {
      <div class="thirds">
        <label>"New date" <input type="date" value={edit @exception.to}/></label>
        <label>"New hours" <input value={edit @exception.hours}/></label>
        <label>"New place" <input value={edit @exception.place}/></label>
      </div>
    }
  </div>
}
