// The Changes tab, which says what to do to each calendar, and shows it with that done.
import browser
import icons { Icon }
import widgets/toasts
import ../desk
import ../formats/ics_writer
import ../formats/instructions
import ../rules/correction { Decisions, correct }
import ../rules/sides { Side }
import ./afterwards { Afterwards }
import ./copying { copy_to_clipboard }
import ./event_card { EventCard }

live corrections = correct(desk.calendars, Decisions {
  period: desk.period,
  home: desk.home_zone,
  choices: desk.choices,
  followers: desk.followers,
})

fn apply() {
  desk.apply_corrections()
  toasts.show("The page now has the corrected calendars. Undo takes that back.", kind: :success)
}

pub view ChangesTab() {
  live is_idle = Side.all.all(side => @corrections.of(side).calendar == desk.calendars.of(side))

  <header class="headline">
    <hgroup>
      <h2>"Changes to each calendar"</h2>
      <p>"What to do to each real calendar, and the whole of it with that done."</p>
    </hgroup>
    <button class="primary" disabled={@is_idle} on.click={apply()}>"Apply to both"</button>
  </header>
  <Afterwards/>
  <div class="halves">
    for side in Side.all {
      <section class="side-{side.name}" aria-label={side.label}>
        <ChangeList side={side}/>
        <Corrected side={side}/>
      </section>
    }
  </div>
}

view ChangeList(side: Side) {
  live changes = @corrections.of(side).changes

  <div class="card todo">
    <header>
      <h3>"In the {side.name}'s calendar"</h3>
      <button
        class="small"
        aria-label="Copy as text for the {side.name}"
        on.click={
          await copy_to_clipboard(
            instructions.text(side, @changes, desk.open_count, desk.home_zone)
          )
        }
      >
        <Icon name={icons.clipboard}/>"Copy as text"
      </button>
    </header>
    for title in @changes.keys() {
      <h4>{title}</h4>
      <ul>
        for line in instructions.lines(@changes.get(title) else [], desk.home_zone) {
          <li>{line}</li>
        }
      </ul>
    }
    <p class="muted outcome">{instructions.status(@changes, desk.open_count)}</p>
  </div>
}

view Corrected(side: Side) {
  live calendar = @corrections.of(side).calendar

  fn download() {
    Files.download(
      File([ics_writer.write(@calendar, Clock.now(), name: side.name)], "{side.name}.ics")
    )
  }

  <header class="corrected">
    <hgroup>
      <h3>"Corrected calendar"</h3>
      <p>"{@calendar.size.with_noun("event", "events")}. The download has no guests or notes."</p>
    </hgroup>
    <button
      class="small"
      aria-label="Download .ics for the {side.name}"
      disabled={@calendar.is_empty()}
      on.click={download()}
    >
      <Icon name={icons.download}/>"Download .ics"
    </button>
  </header>
  <ul class="events">
    for index, series in @calendar key index row_height 112 { <EventCard series={series}/> }
  </ul>
}
