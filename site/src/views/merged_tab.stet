// The Merged tab, which shows the chosen meetings as repeats, beside what those expand to.
import browser
import fields
import icons { Icon }
import extra/data_table { DataTable }
import widgets/dialog
import ../desk
import ../formats/ics_writer
import ../formats/plain_text
import ../formats/words
import ../rules/days
import ../rules/merge { merge }
import ../rules/series { Meeting, expand }
import ./copying { copy_to_clipboard }
import ./event_card { EventCard }

live calendar = merge(desk.comparison, desk.choices)
live meetings = expand(@calendar, days.all_time).sorted()
live unsettled = desk.open_count.with_noun("date isn't", "dates aren't")

pub view MergedTab() {
  <header class="headline">
    <hgroup>
      <h2>"Merged calendar"</h2>
      <p>
        "{@meetings.size.with_noun("meeting", "meetings")}, written as {@calendar.size.with_noun("event", "events")}. Each repeat ends at the last meeting compared."
      </p>
    </hgroup>
    <div class="row">
      <button disabled={@calendar.is_empty()} on.click={copy_text()}>
        <Icon name={icons.clipboard}/>"Copy as text"
      </button>
      <button class="primary" disabled={@calendar.is_empty()} on.click={download()}>
        <Icon name={icons.download}/>"Download .ics"
      </button>
    </div>
  </header>
  if desk.open_count > 0 {
    <p class="alert warning unsettled">
      <span>"{@unsettled} settled. Until a date is, it's left out."</span>
      <button class="link" on.click={desk.show(:differences)}>"Go on settling"</button>
    </p>
  }
  if @calendar.is_empty() {
    <p class="empty">"No meeting has been agreed or chosen in this period."</p>
  } else {
    <div class="halves">
      <div>
        <ul class="events">
          for index, series in @calendar key index row_height 112 { <EventCard series={series}/> }
        </ul>
      </div>
      <section class="card expansion"><h3>"What these expand to"</h3><Expansion/></section>
    </div>
  }
}

pub data Line { number: Int, date: Text, hours: Text, title: Text, place: Text, source: Text }
pub Line is fields.Fields

// The lines come from the merged repeats themselves, so they show what a calendar app will.
view Expansion() {
  live agreed = Set.of(desk.comparison.agreed)
  live directors =
    Set.of(desk.comparison.disputes.filter_map(dispute => dispute.meeting(:director)))

  fn source(meeting: Meeting) -> Text {
    if @agreed.has(meeting) {
      "Both"
    } else if @directors.has(meeting) {
      "Director"
    } else {
      "Team"
    }
  }

  live lines = List.filled_by(@meetings.size, number => {
    meeting = @meetings[number]
    Line {
      number,
      date: words.full_date(meeting.day),
      hours: words.hours(meeting.slot),
      title: meeting.title,
      place: meeting.slot.place,
      source: source(meeting),
    }
  })

  live columns = [
    data_table.column("date", "Date", sortable: false),
    data_table.column("hours", "Time"),
    data_table.column("title", "Meeting"),
    data_table.column("place", "Place"),
    data_table.column("source", "Source", filter: true),
  ]
  live table = data_table.table(@lines, line => "{line.number}", @columns)

  <DataTable table={@table} label="Merged meetings"/>
}

fn may_export() -> Bool {
  if desk.open_count == 0 { return true }
  await dialog.confirm(
    "{@unsettled} settled",
    detail: "The calendar has no meeting for a date that isn't settled.",
    accept: "Continue anyway",
  )
}

action download() {
  skip if running

  if await may_export() {
    Files.download(File([ics_writer.write(@calendar, Clock.now())], "merged.ics"))
  }
}

action copy_text() {
  skip if running

  if await may_export() { await copy_to_clipboard(plain_text.write(@calendar)) }
}
