// The Calendars tab, where the two calendars are entered.
import icons { Icon }
import ../desk
import ../rules/series { Series }
import ../rules/sides { Side }
import ./event_card { EventCard }
import ./importing { ImportDialog }

pub view Calendars() {
  <div class="halves">
    for side in Side.all { <Calendar side={side}/> }
  </div>
}

view Calendar(side: Side) {
  var is_importing = false
  live calendar = desk.calendars.of(side)

  fn remove(series: Series) {
    var rest = copy @calendar
    rest.remove(rest.find(series) else return)
    desk.set_calendar(side, rest)
  }

  <section class="side-{side.name}">
    <header class="headline">
      <hgroup>
        <h2>{side.label}</h2>
        <p>{@calendar.size.with_noun("event", "events")}</p>
      </hgroup>
      <div class="row">
        <button aria-label="Paste into the {side.name}'s calendar" on.click={@is_importing = true}>
          <Icon name={icons.clipboard_paste}/>"Paste"
        </button>
      </div>
    </header>
    if @calendar.is_empty() {
      <p class="empty">"The {side.name}'s calendar is empty. Add an event, or paste several."</p>
    }
    <ul class="events" tabindex="-1">
      for index, series in @calendar key index {
        <EventCard series={series}>
          // The next event slides under the pointer, where a double click would delete it too.
          <button
            class="icon ghost"
            aria-label="Delete {series.title}"
            data-tip="Delete"
            on.click={if event.click_count < 2 { remove(series) }}
          >
            <Icon name={icons.trash}/>
          </button>
        </EventCard>
      }
    </ul>
    if @is_importing {
      <ImportDialog side={side} on.close={@is_importing = false}/>
    }
  </section>
}
