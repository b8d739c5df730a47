// Draws a subject's meetings along the period. It says nothing that the sentences and the settling
// panel don't, so it's hidden from screen readers.
import ../desk
import ../formats/words
import ../rules/choices { Selection }
import ../rules/days { Day }
import ../rules/differences { Subject }
import ../rules/lanes { Mark }
import ../rules/sides { Both }

// These are the heights of the lanes' middles, in pixels. timeline.css spaces the labels to match.
table Lane | label: Str | y: Int {
  director | "Director" | 30
  team     | "Team"     | 56
  merged   | "Merged"   | 82
}

fn position(day: Day) -> F64 { lanes.position(day, desk.period) }

fn tick_label(day: Day) -> Text {
  date = days.date(day)
  if date.month == 1 and desk.period.spans_years() { "{date.year}" } else { words.month(day)[..3] }
}

pub view Timeline(subject: Subject, selection: Selection?) {
  live is_dense = subject.agreed.size + subject.disputes.size > 55

  fn pick(percent: F64) {
    dispute = lanes.nearest(subject, percent, desk.period) else return
    desk.select(Selection { dispute, scope: selection?.scope else :date })
  }

  <div class="timeline" class.dense={@is_dense} aria-hidden="true">
    <div class="labels">
      for lane in Lane.all { <span class="side-{lane.name}">{lane.label}</span> }
    </div>
    <svg
      class="plot"
      role="presentation"
      height="98"
      on.click={pick(100.0 * event.x / event.width)}
    >
      if selection is some(selected) { <Highlight subject={subject} selection={selected}/> }
      for day in lanes.month_starts(desk.period) {
        <line class="month" x1="{position(day)}%" x2="{position(day)}%" y1="2" y2="96"/>
        <text x="{position(day)}%" dx="5" y="11">{tick_label(day)}</text>
      }
      for dispute in subject.disputes key dispute {
        if dispute.versions.map(it => it.day()) is Both { director: some(from), team: some(to) } {
          <line
            class="pair"
            x1="{position(from)}%"
            y1={Lane.director.y}
            x2="{position(to)}%"
            y2={Lane.team.y}
          />
        }
      }
      <Marks lane={:director} shown={lanes.calendar_lane(subject, :director)}/>
      <Marks lane={:team} shown={lanes.calendar_lane(subject, :team)}/>
      <Marks lane={:merged} shown={lanes.merged_lane(subject, desk.choices)}/>
    </svg>
  </div>
}

view Highlight(subject: Subject, selection: Selection) {
  live covered = subject.disputes.filter(dispute => selection.covers(dispute))
  live from = position(@covered.first()?.day() else selection.dispute.day())
  live to = position(@covered.last()?.day() else selection.dispute.day())

  <rect class="band" x="{@from - 1.8}%" width="{@to - @from + 3.6}%" y="17" height="78" rx="6"/>
  <svg x="{position(selection.dispute.day())}%"><path class="cursor" d="M-4 102 0 97 4 102Z"/></svg>
}

view Marks(lane: Lane, shown: List<Mark>) {
  <g class="lane-{lane.name}">
    for index, mark in shown key index {
      <svg x="{position(mark.day)}%" y={lane.y + 4 * mark.lean}><Shape look={mark.look}/></svg>
    }
  </g>
}

view Shape(look: lanes.Look) {
  match look {
    :canceled => <path class="mark canceled" d="M-4 -4 4 4M-4 4 4 -4"/>
    :open => <circle class="mark open" r="3"/>
    else => <path class="mark meeting from-{look.name}" d="M0 -4V4"/>
  }
}

pub view Legend() {
  <ul class="legend" aria-hidden="true">
    for look in lanes.Look.all {
      <li>
        <svg viewBox="-8 -8 16 16" width="16" height="16"><Shape look={look}/></svg>{meaning(look)}
      </li>
    }
  </ul>
}

table meaning(look: lanes.Look) -> Str {
  :agreed   => "Same in both"
  :director => "Director's"
  :team     => "Team's"
  :canceled => "Canceled"
  :open     => "To settle"
}
