import ../helpers { Sketch, day, drawn, half_year, hour, moving, period, skipping, weekly }
import ./choices { Choice, Selection }
import ./series { Meeting, Series, Slot }
import ./sides { Both }

expect Workspace.blank(day("09-17")).period == period("09-01", "2028-02-29")

test "a meeting that's canceled a second time has to be brought back a second time" {
  canceled = [skipping(weekly("01-04"), "01-11")]
  january = period("01-01", "01-31")
  var workspace = Workspace {
    calendars: Both { director: canceled.list(), team: [weekly("01-04")] },
    period: january,
  }

  dispute = comparison_of(workspace.calendars, january, "UTC").disputes[0]
  workspace.choices.revive(dispute, :team)
  workspace.set_calendar(:director, [weekly("01-04")], "UTC")
  workspace.set_calendar(:director, canceled.list(), "UTC")
  expect workspace.choices.get(dispute) is none
}

// What a calendar does with its Sync of 12 April.
type Plan = held | skipped | skipped_and_single | moved

fn sync_with(plan: Plan, is_abroad: Bool) -> List<Series> {
  // Nine o'clock UTC is eleven on Sunday night in Honolulu.
  (first, date, at) = if is_abroad { ("01-03", "04-11", 23) } else { ("01-04", "04-12", 9) }
  sync = Series { ..weekly(first, at: at), zone: if is_abroad { "Pacific/Honolulu" } else { none } }
  match plan {
    :held => [sync]
    :skipped => [skipping(sync, date)]
    :skipped_and_single => [skipping(sync, date), Series { ..weekly("04-12"), repeat: :once }]
    :moved => [moving(sync, date, "04-14")]
  }
}

// Whether the director has canceled it and the team holds it that day, however that's written.
fn is_canceled(plans: Both<Plan>) -> Bool {
  plans.director == :skipped and plans.team is :held | :skipped_and_single
}

type Step = plan(Side, Plan) | narrow | widen | say_yes
type Steps = List<Step> where it.size <= 12

// The director has canceled 12 April, and it's been brought back, before the steps begin.
fn expect_yes_to_last_as_long(steps: [Step], is_abroad: Both<Bool>) {
  var workspace = Workspace { calendars: Both { director: [], team: [] }, period: half_year }
  var plans = Both { director: Plan.held, team: Plan.held }, has_yes = false
  start: List<Step> = [:plan(:team, :held), :plan(:director, :skipped), :say_yes]
  for step in start + steps {
    match step {
      :plan(side, plan) => {
        workspace.set_calendar(side, sync_with(plan, is_abroad.of(side)), "UTC")
        plans.of(side) = plan
        has_yes = has_yes and is_canceled(plans)
      }
      :narrow => workspace.set_period(period("01-01", "01-31"))
      :widen => workspace.set_period(half_year)
      :say_yes => for dispute in comparison_of(
        workspace.calendars,
        workspace.period,
        "UTC",
      ).disputes {
        workspace.choices.revive(dispute, :team)
        has_yes = is_canceled(plans)
      }
    }

    if is_canceled(plans) {
      chosen = workspace.choices.chosen(comparison_of(workspace.calendars, half_year, "UTC"))
      expect chosen.any(meeting => meeting.day == day("04-12")) == has_yes
    }
  }
}

test "a yes lasts just as long as its cancellation, whatever the period" (
  steps: Steps,
  is_abroad: Both<Bool>,
) {
  expect_yes_to_last_as_long(steps, is_abroad)
}

test "a yes lasts as long as its cancellation through each edit outside the period" {
  (side, usual) = each((Side.director, Plan.skipped), (:team, :held))
  steps: List<Step> = [:narrow, :plan(side, Plan.all[each(0..4)]), :plan(side, usual), :widen]
  expect_yes_to_last_as_long(steps, Both { director: each(false, true), team: each(false, true) })
}

test "an edit to one title keeps every choice for another, in the period or out of it" (
  sketches: Both<[Sketch; 2]>,
  start: u8,
) {
  team = drawn(sketches.team).map(it => Series { ..it, zone: "Pacific/Kiritimati" })
  calendars = Both { director: drawn(sketches.director), team }
  first = day("01-01") + start
  var workspace = Workspace { calendars, period: Period { first, last: first + 6 } }
  for dispute in comparison_of(calendars, half_year, "UTC").disputes {
    workspace.choices.revive(dispute, :both)
  }

  before = copy workspace.choices
  chat = Series { ..weekly("01-04"), title: "Chat", slot: Slot { ..hour(9), place: "Annex" } }
  workspace.set_calendar(:director, calendars.director + [chat], "UTC")
  expect workspace.choices == before
}

// Returns each choice for the half year, in order of its dispute's dates.
fn choices_in(workspace: Workspace) -> List<(List<Day>, Int)> {
  disputes = comparison_of(workspace.calendars, half_year, "UTC").disputes
  disputes.filter_map(it => (it.dates(), Int(try workspace.choices.get(it)))).sorted()
}

fn spelled_as(calendar: [Series], is_loud: Bool) -> List<Series> {
  calendar.map(it => Series {
    ..it,
    title: if is_loud { it.title.upper_ascii() } else { it.title },
    slot: Slot { ..it.slot, place: if is_loud { "ROOM  2" } else { "Room 2" } },
  })
}

test "an edit of spelling alone changes no choice, in the period or out of it" (
  sketches: Both<[Sketch; 2]>,
  was_loud: Both<Bool>,
  side: Side,
  length: u8,
) {
  calendars = Both {
    director: spelled_as(drawn(sketches.director), was_loud.director),
    team: spelled_as(drawn(sketches.team), was_loud.team),
  }

  first = day("01-01")
  var workspace = Workspace { calendars, period: Period { first, last: first + length } }
  for index, dispute in comparison_of(calendars, half_year, "UTC").disputes {
    if Choice.all.get(index % 5) is some(choice) { workspace.choices.revive(dispute, choice) }
  }

  before = choices_in(workspace)
  workspace.set_calendar(side, spelled_as(drawn(sketches.of(side)), not was_loud.of(side)), "UTC")
  expect choices_in(workspace) == before
}

test "following is forgotten if the period or an event of its title changes, and not otherwise" {
  sync = weekly("01-04")
  lunch = Series { ..sync, title: "Lunch" }
  var workspace = Workspace(Both { director: [sync], team: [weekly("01-04", at: 10)] }, half_year)
  expect workspace.follow("SYNC", :director)
  workspace.set_period(half_year)
  workspace.set_calendar(:director, [lunch, sync], "UTC")
  expect workspace.followers.get(spelling.key("Sync")) == :director

  match each(0..3) {
    0 => workspace.set_period(period("01-01", "07-31"))
    1 => workspace.set_calendar(:director, [lunch, skipping(sync, "2030-01-07")], "UTC")
    else => workspace.set_calendar(:team, [], "UTC")
  }

  expect workspace.followers.is_empty()
}

test "only a canceled repeat that's endless keeps a calendar from following" {
  (last, is_allowed) = each<(Str?, Bool)>((none, false), ("2030-01-07", true))
  canceled = Series { ..weekly("01-04", until: last), is_canceled: true }
  var workspace = Workspace(Both { director: [canceled], team: [weekly("01-04")] }, half_year)
  expect workspace.follow("Sync", :director) == is_allowed
  expect workspace.followers.is_empty() != is_allowed and workspace.follow("Sync", :team)
}

type Way = one_date | following | the_rest | with_a_yes | reopening

// She chooses a period, and then settles some of its dates.
data Visit { start: u8, length: u8, way: Way, index: u8, side: Side }

test "each choice that's in force is the latest about its meetings, whatever the period" (
  sketches: Both<Sketch>,
  visits: [Visit; 6],
) {
  calendars: Calendars = sketches.map(it => [Series { ..it.series(), title: "Sync" }])
  var choices = Choices(), latest = Map<(Side, Meeting?), (Dispute, Choice?)>()
  for Visit { start, length, way, index, side } in visits {
    first = day("01-01") + start % 60
    shown = comparison_of(calendars, Period { first, last: first + length % 60 }, "UTC")
    for dispute in shown.disputes.filter(it => choices.get(it) is not none) {
      for own in Side.all.filter(it => dispute.meeting(it) is not none) {
        expect latest[(own, dispute.meeting(own))] == (dispute, choices.get(dispute))
      }
    }

    if shown.disputes.is_empty() { continue }
    dispute = shown.disputes[index % shown.disputes.size]
    selection = Selection { dispute, scope: if way == :one_date { :date } else { :following } }
    choice = if way == :reopening { none } else { some(Choice.of(side)) }
    reached: List<Dispute> = match way {
      :with_a_yes => [dispute]
      :the_rest => choices.rest(shown, side, first).due
      else =>
        shown.disputes.filter(it => selection.covers(it) and not choices.would_revive(it, choice))
    }

    match way {
      :with_a_yes => choices.revive(dispute, Choice.of(side))
      :the_rest => expect choices.settle_rest(shown, side, first, reached)
      else => choices.settle(shown, selection, choice)
    }

    for it in reached {
      for own in Side.all { latest[(own, it.meeting(own))] = (it, choice) }
    }
  }
}
