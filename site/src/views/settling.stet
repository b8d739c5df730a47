// The panel in which the selected dates are settled.
import icons { Icon }
import widgets/dialog
import widgets/toasts
import ../desk
import ../formats/words
import ../rules/choices { Choice, Scope, Selection }
import ../rules/dispute { Dispute, Version }
import ../rules/revivals { Revival }
import ../rules/sides { Side }
import ../rules/stepping

live covered: List<Dispute> = match desk.selection {
  some(selection) => desk.comparison.disputes.filter(dispute => selection.covers(dispute))
  none => []
}

fn needing_yes(choice: Choice) -> List<Dispute> {
  @covered.filter(dispute => desk.choices.would_revive(dispute, choice))
}

// A dispute is dated by its earlier meeting, which may not be the one that was canceled.
fn revivals_by(choice: Choice) -> List<Revival> {
  found = @covered.flat_map(
    dispute => desk.choices.revived_by(dispute, choice)
      .map(side => Revival.of(dispute, side, desk.calendars.of(side.other()), desk.home_zone))
  )
  Map.of(found, it => (it.held, it)).values().sorted()
}

fn is_made(choice: Choice) -> Bool {
  made = @covered.count(dispute => desk.choices.get(dispute) == choice)
  made > 0 and made + needing_yes(choice).size == @covered.size
}

action choose(choice: Choice) {
  skip if running

  selection = desk.selection else return
  if needing_yes(choice).size < @covered.size { return desk.settle(selection, choice) }
  if @covered.size > 1 {
    return toasts.show("All of these were canceled. To bring one back, choose “This date”.")
  }

  revived = revivals_by(choice)
  dates = words.list(revived.map(it => words.full_date(it.held)))
  canceled = words.list(revived.map(it => words.date_in(desk.period, it.canceled)))
  origin = if revived.all(it => it.held == it.canceled) {
    ""
  } else {
    " stands for {canceled}, which"
  }

  detail = "“{selection.dispute.title}” on {dates}{origin} is canceled in one of the calendars. It would be held in the merged one."
  if await dialog.confirm(
    "Bring back a canceled meeting?",
    detail: detail,
    accept: "Bring it back",
    decline: "Leave it",
  ) {
    desk.revive(selection, choice)
  }
}

pub view SettlePanel(selection: Selection, disputes: List<Dispute>) {
  live settled = @covered.size - desk.choices.count_open(@covered)

  <aside class="card panel" aria-label="Settle" id="settle" tabindex="-1">
    <Stepper selection={selection} disputes={disputes}/>
    <div class="segmented scopes" role="group" aria-label="Dates to settle">
      for scope in Scope.all {
        <button
          aria-pressed={scope == selection.scope}
          on.click={desk.select(Selection { ..selection, scope })}
        >
          {scope.label}
        </button>
      }
    </div>
    <Reach scope={selection.scope}/>
    for side in Side.all {
      <SideButton side={side} version={selection.dispute.versions.of(side)}/>
    }
    <div class="others">
      <button class="small" aria-pressed={is_made(:both)} on.click={choose(:both)}>
        "Keep both"
      </button>
      <button class="small" aria-pressed={is_made(:neither)} on.click={choose(:neither)}>
        "Keep neither"
      </button>
      <button class="small ghost" disabled={@settled == 0} on.click={desk.settle(selection, none)}>
        "Reopen"
      </button>
    </div>
    // This comes after the buttons, so that they don't move under a double click.
    if @covered.size > 1 and @settled > 0 {
      <p class="reach muted">
        "Choosing again replaces what you chose for {@settled} of these dates."
      </p>
    }
    <Progress current={selection.dispute}/>
  </aside>
}

view Stepper(selection: Selection, disputes: List<Dispute>) {
  live index = disputes.find(selection.dispute) else 0

  fn step(by: Int) {
    dispute = disputes.get(@index + by) else return
    desk.select(Selection { ..selection, dispute })
  }

  <header class="stepper">
    <hgroup>
      <p>{selection.dispute.title}</p>
      <h3>{words.full_date(selection.dispute.day())}</h3>
    </hgroup>
    <button class="icon ghost" aria-label="Earlier date" disabled={@index == 0} on.click={step(-1)}>
      <Icon name={icons.chevron_left}/>
    </button>
    <button
      class="icon ghost"
      aria-label="Later date"
      disabled={@index == disputes.size - 1}
      on.click={step(1)}
    >
      <Icon name={icons.chevron_right}/>
    </button>
  </header>
}

// Says which dates a choice will reach, before it's made.
view Reach(scope: Scope) {
  live dates = @covered.map(dispute => words.date_in(desk.period, dispute.day()))
  live canceled = revivals_by(:both)

  <p class="reach muted">
    if @dates.size > 1 {
      "{@dates.size} dates differ, from {@dates[0]} to {@dates[@dates.size - 1]}."
      if scope == :following { " Earlier ones stay as they are." }
    } else {
      "Only this date changes."
    }
  </p>
  if @dates.size > 1 and not @canceled.is_empty() {
    <p class="guard">
      <Icon name={icons.shield_check}/>
      if @canceled is [only] {
        {guard(only)}
      } else {
        "{@canceled.size} dates were canceled, and come back only if you choose them one by one."
      }
    </p>
  }
}

fn guard(revival: Revival) -> Text {
  canceled = words.date_in(desk.period, revival.canceled)
  if revival.held == revival.canceled {
    return "{canceled} was canceled, and comes back only if you choose it by itself."
  }

  "{canceled} was canceled, so {words.date_in(desk.period, revival.held)} is held back unless you choose it by itself."
}

view SideButton(side: Side, version: Version) {
  live choice = Choice.of(side)

  <button
    class="plain option side-{side.name}"
    aria-pressed={is_made(@choice)}
    on.click={choose(@choice)}
  >
    <strong>
      "Use the {side.name}'s" if is_made(@choice) { <Icon name={icons.circle_check}/> }
    </strong>
    match version {
      :held(meeting, _) => {
        <span>"{words.full_date(meeting.day)}, {words.hours(meeting.slot)}"</span>
        if not meeting.slot.place.is_empty() { <span class="muted">{meeting.slot.place}</span> }
      }
      :canceled(_, day) => <span>"Canceled on {words.full_date(day)}"</span>
      :absent => <span>"No meeting"</span>
    }
  </button>
}

view Progress(current: Dispute) {
  live total = desk.comparison.disputes.size
  live next = stepping.next_open(desk.subjects, desk.choices, current)

  <footer class="progress">
    <progress aria-label="Dates settled" max={@total} value={@total - desk.open_count}></progress>
    <span class="muted" role="status">"{@total - desk.open_count} of {@total} settled"</span>
    if @next is some(next) {
      <button class.primary={desk.choices.get(current) is not none} on.click={go_to(next)}>
        "Next difference" <Icon name={icons.arrow_right}/>
      </button>
    } else {
      <button class="primary" on.click={desk.show(:merged)}>"See the merged calendar"</button>
    }
  </footer>
}

// The panel is drawn afresh after another card, so the focus has to follow it.
pub fn go_to(selection: Selection) {
  desk.select(selection)
  Window.scroll_into_view("selected")
  Window.focus("settle")
}
