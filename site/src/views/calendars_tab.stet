// The Calendars tab, where the two calendars are entered.
import icons { Icon }
import ../desk
import ../rules/notices { Entry }
import ../rules/series { Series, Slot }
import ../rules/sides { Side }
import ./event_card { EventCard }
import ./event_form { EventForm }
import ./importing { ImportDialog }

pub view CalendarsTab() {
  <div class="halves">
    for side in Side.all { <Calendar side={side}/> }
  </div>
}

type OpenDialog = nothing | importing | adding | editing(Series)

view Calendar(side: Side) {
  var open = OpenDialog.nothing
  live calendar = desk.calendars.of(side)

  fn add(series: Series) {
    desk.add_events(side, [Entry.typed(series)])
    @open = :nothing
  }

  fn save(before: Series, after: Series) {
    desk.put_event(side, before, after)
    @open = :nothing
  }

  <section class="side-{side.name}">
    <header class="headline">
      <hgroup>
        <h2>{side.label}</h2>
        <p>{@calendar.size.with_noun("event", "events")}</p>
      </hgroup>
      <div class="row">
        <button aria-label="Paste into the {side.name}'s calendar" on.click={@open = :importing}>
          <Icon name={icons.clipboard_paste}/>"Paste"
        </button>
        <button
          class="primary"
          aria-label="Add event for the {side.name}"
          on.click={@open = :adding}
        >
          <Icon name={icons.plus}/>"Add event"
        </button>
      </div>
    </header>
    if @calendar.is_empty() {
      <p class="empty">"The {side.name}'s calendar is empty. Add an event, or paste several."</p>
    }
    <ul class="events" tabindex="-1">
      for index, series in @calendar key index row_height 112 {
        <Event side={side} series={series} on.change={@open = :editing(series)}/>
      }
    </ul>
    match @open {
      :nothing => {}
      :importing => <ImportDialog side={side} on.close={@open = :nothing}/>
      :adding => <EventForm
        heading="Add to the {side.name}'s calendar"
        original={new_event()}
        adding_to={side}
        on.save={add(value)}
        on.close={@open = :nothing}
      />
      :editing(series) => <EventForm
        heading="Edit the {side.name}'s event"
        original={series}
        on.save={save(series, value)}
        on.close={@open = :nothing}
      />
    }
  </section>
}

fn new_event() -> Series {
  Series { title: "", slot: Slot { start: 9 * 60, minutes: 60 }, first: desk.period.first }
}

view Event(side: Side, series: Series, on.change) {
  <EventCard series={series}>
    <button
      class="icon ghost"
      aria-label="Edit {series.title}"
      data-tip="Edit"
      on.click={on.change()}
    >
      <Icon name={icons.pencil}/>
    </button>
    // The next event slides under the pointer, where a double click would delete it too.
    <button
      class="icon ghost"
      aria-label="Delete {series.title}"
      data-tip="Delete"
      on.click={if event.click_count < 2 { desk.remove_event(side, series) }}
    >
      <Icon name={icons.trash}/>
    </button>
  </EventCard>
}
