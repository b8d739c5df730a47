import icons { Icon }
import ../formats/words
import ../rules/series { Series }

// Shows a series as it's written. Its children are its buttons.
pub view EventCard(series: Series, children: view()) {
  live dates = series.exceptions.keys().sorted()
  live skipped = @dates.filter(day => series.exceptions[day] is :skip).map(day => words.date(day))

  <li class="card event">
    <div class="details">
      <h3>
        {series.title} if series.is_canceled { " " <span class="badge danger">"Canceled"</span> }
      </h3>
      <p>
        if series.repeat is :once {
          <Icon name={icons.calendar}/>
        } else {
          <Icon name={icons.repeat}/>
        }
        {words.capitalized(words.schedule(series))}
      </p>
      <p><Icon name={icons.clock}/>{words.capitalized(words.hours_and_place(series.slot))}</p>
      if series.zone is some(zone) { <p><Icon name={icons.globe}/>"By the clock in {zone}"</p> }
      if not @skipped.is_empty() {
        <p><Icon name={icons.x}/>"Skips {words.list(@skipped)}"</p>
      }
      for day in @dates {
        if series.exceptions.get(day) is some(:move(to, slot)) {
          <p>
            <Icon name={icons.corner_down_right}/>
            "Moves {words.date(day)} to {words.destination(to, slot, series.slot)}"
          </p>
        }
      }
    </div>
    children()
  </li>
}
