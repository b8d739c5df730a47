// The dialog into which events are pasted.
import uploads
import extra/code_view
import widgets/toasts
import ../desk
import ../formats/ics_reader
import ../formats/plain_text
import ../rules/sides { Side }
import ./notice_preview { NoticePreview }
import ./typed_work { TypingDialog, may_drop }

const sample = """
  Leadership sync
    every Monday from 4 Jan 2027 until 28 Jun 2027
    9:00-10:00 in Boardroom
    skip 15 Feb 2027
    move 1 Mar 2027 to 2 Mar 2027 at 14:00-15:00

  All hands
    every month on the last Friday from 29 Jan 2027
    4pm-5pm
  """

pub view ImportDialog(side: Side, on.close) {
  var text = ""
  var file_text = ""
  live is_typed = not @text.is_blank() and @text != @file_text
  live reading = if ics_reader.is_ics(@text) {
    ics_reader.read(@text, desk.home_zone)
  } else {
    plain_text.read(@text)
  }

  live lines = @text.lines().map(line => line.size)
  live marks = @reading.problems.map(it => code_view.Mark {
    line: it.line,
    start: 0,
    end: @lines[it.line - 1],
  })

  live has_none = @reading.calendar().is_empty()

  action open(files: List<File>) {
    restart if running

    contents = (await Files.read_text(files.first() else return))
      else return toasts.show("That file isn't UTF-8 text.", kind: :error)
    if await may_drop(@is_typed, "The file would take its place.") {
      @file_text = contents
      @text = contents
    }
  }

  fn replace_calendar() {
    desk.set_calendar(side, @reading.calendar())
    on.close()
  }

  fn add_to_calendar() {
    desk.add_events(side, @reading.entries)
    on.close()
  }

  <TypingDialog label="Paste events" is_typed={@is_typed} on.close={on.close()}>
    <div class="stack pasting">
      <h2>"Paste into the {side.name}'s calendar"</h2>
      <div class="row">
        <span class="muted hint">
          "Type events, or paste an .ics export. Times are compared as in {desk.home_zone}."
        </span>
        <uploads.FileButton
          class="small"
          accept=".ics,.txt"
          multiple={false}
          on.files={open(value)}
        >
          "Open a file"
        </uploads.FileButton>
      </div>
      <div class="stack entry">
        <uploads.DropZone on.files={open(value)}>
          <code_view.CodeField aria-label="Events" value={edit @text} marks={@marks} autofocus/>
        </uploads.DropZone>
        <details open>
          <summary>"How to write events"</summary>
          <code_view.Lines text={sample} line_numbers={false}/>
        </details>
      </div>
      if not @reading.problems.is_empty() {
        <div class="alert warning problems">
          <strong>
            "{@reading.problems.size.with_noun("event", "events")} can't be read, and would be left out."
          </strong>
          <ul>
            for index, problem in @reading.problems key index {
              <li>"Line {problem.line}: {problem.message}"</li>
            }
          </ul>
        </div>
      }
      if not @reading.retitled.is_empty() {
        <div class="alert retitled">
          <strong>"A changed date takes the title of its series."</strong>
          <ul>
            for index, titles in @reading.retitled.keys() key index {
              <li>"“{titles.from}” will be called “{titles.to}”."</li>
            }
          </ul>
        </div>
      }
      <NoticePreview side={side} entries={@reading.entries}/>
      <footer class="row">
        <span class="muted found" role="status">
          "{@reading.calendar().size.with_noun("event", "events")} found"
        </span>
        <button class="ghost" on.click={on.close()}>"Cancel"</button>
        <button disabled={@has_none} on.click={replace_calendar()}>"Replace calendar"</button>
        <button class="primary" disabled={@has_none} on.click={add_to_calendar()}>
          "Add to calendar"
        </button>
      </footer>
    </div>
  </TypingDialog>
}
