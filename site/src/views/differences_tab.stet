// The Differences tab, which has a card for each title that the calendars disagree about.
import icons { Icon }
import ../desk
import ../formats/summary
import ../rules/choices { Selection }
import ../rules/differences { Difference, Subject }
import ../rules/stepping
import ./rest { SettleRest }
import ./settling { SettlePanel, go_to }
import ./timeline { Legend, Timeline }

pub view DifferencesTab() {
  live differing = desk.subjects.filter(subject => not subject.disputes.is_empty())
  live matching = desk.subjects.filter(subject => subject.disputes.is_empty())

  <Headline/>
  <div class="overview">
    for subject in @differing {
      <SubjectCard subject={subject}/>
      if selection_in(subject) is some(selection) {
        <SettlePanel selection={selection} disputes={subject.disputes}/>
      }
    }
    if not @matching.is_empty() { <Matches subjects={@matching}/> }
  </div>
}

fn selection_in(subject: Subject) -> Selection? {
  if desk.selection?.dispute.title == subject.title { desk.selection } else { none }
}

view Headline() {
  live count = desk.subjects.sum(subject => subject.differences.size)
  live agreed = desk.comparison.agreed.size.with_noun("meeting matches", "meetings match")
  live disputed = desk.comparison.disputes.size.with_noun("date differs", "dates differ")

  <header class="headline">
    <hgroup>
      if desk.subjects.is_empty() {
        <h2>"Nothing to compare"</h2>
        <p>
          "Neither calendar has a meeting in this period. Add some under Calendars, or change the dates."
        </p>
      } else if @count == 0 {
        <h2>"The calendars agree"</h2>
        <p>"{@agreed}."</p>
      } else {
        <h2>{@count.with_noun("difference", "differences")}</h2>
        <p>"{@agreed}, and {@disputed}."</p>
      }
    </hgroup>
    if @count > 0 { <div class="row tools"><Legend/><SettleRest/></div> }
  </header>
}

view SubjectCard(subject: Subject) {
  live selection = selection_in(subject)

  <section
    class="card subject"
    aria-label={subject.title}
    id={if @selection is none { none } else { "selected" }}
  >
    <h3>{subject.title}</h3>
    <ul class="differences">
      for difference in subject.differences key difference.kind {
        <li><DifferenceLine difference={difference} subject={subject}/></li>
      }
    </ul>
    <Timeline subject={subject} selection={@selection}/>
  </section>
}

view DifferenceLine(difference: Difference, subject: Subject) {
  live open = desk.choices.count_open(difference.disputes)
  live is_current = desk.selection is some(selection) and difference.disputes.has(selection.dispute)

  <button
    class="plain difference"
    aria-current={@is_current}
    on.click={go_to(stepping.start_of(difference, subject, desk.choices))}
  >
    <span class="sentence">{summary.describe(difference, subject, desk.period)}</span>
    if @open == 0 {
      <span class="badge success">"Settled"</span>
    } else {
      <span class="badge">"{@open} to settle"</span>
    }
  </button>
}

view Matches(subjects: List<Subject>) {
  <section class="card matches">
    <h3>"The same in both, however they're written"</h3>
    <ul>
      for subject in subjects {
        <li>
          <Icon name={icons.check}/>
          "{subject.title} "
          <span class="muted">{subject.agreed.size.with_noun("meeting", "meetings")}</span>
        </li>
      }
    </ul>
  </section>
}
