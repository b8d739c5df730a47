// Whether the calendars give grounds for a dispute, in any period and whatever their zones. That's
// how an edit can end a dispute that the period doesn't show.
import ./comparison { is_true_of }
import ./days { Period }
import ./dispute { Dispute, is_canceled_in }
import ./home_time { cancels_at_home, holds_at_home, says_at_home }
import ./series { Calendars, holds }
import ./sides { Side }
import ./spelling

// Whether the calendars say what a dispute shows, and have a cancellation for each yes it needs.
pub spec fn is_true(dispute: Dispute, calendars: Calendars, home: Str) -> Bool {
  dispute.is_titled_by_first_version() and every side: Side {
    version = dispute.versions.of(side)
    (version == :absent or says_at_home(calendars.of(side), version, home))
      and if dispute.needs_yes.of(side) { other_cancels_at_home(side, dispute, calendars, home) }
  }
}

spec fn other_cancels_at_home(
  side: Side,
  dispute: Dispute,
  calendars: Calendars,
  home: Str,
) -> Bool {
  dispute.versions.of(side.other()) is :canceled(_, _)
    or cancels_at_home(calendars.of(side.other()), dispute.versions.of(side), home)
}

// Whether a meeting is on a date that its own calendar cancels, and has a meeting for its partner.
pub spec fn may_be_moved(side: Side, dispute: Dispute, calendars: Calendars, home: Str) -> Bool {
  version = dispute.versions.of(side)
  version is :held(meeting, planned)
    and meeting.day == planned
    and dispute.versions.of(side.other()) is :held(_, _)
    and cancels_at_home(calendars.of(side), version, home)
}

// This is what `stands` says, by the clock at home.
pub spec fn has_grounds(dispute: Dispute, calendars: Calendars, home: Str) -> Bool {
  is_true(dispute, calendars, home) and every side: Side {
    is_agreed = dispute.meeting(side) is some(meeting)
      and holds_at_home(calendars.of(side.other()), meeting, home)
    not is_agreed
      and if other_cancels_at_home(side, dispute, calendars, home) {
        dispute.needs_yes.of(side) or may_be_moved(side, dispute, calendars, home)
      }
  }
}

// Returns those of the disputes that the calendars give no grounds for.
pub fn ended(disputes: [Dispute], calendars: Calendars, home: Str) -> Set<Dispute> {
  spec spelled = spelling.unified(calendars)
  claim every dispute: Dispute {
    result.has(dispute) == (disputes.has(dispute) and not has_grounds(dispute, spelled, home))
  }

  if disputes.is_empty() { return Set() }
  first = disputes[0].day()
  span = Period { first, last: first }.with_days(disputes.flat_map(dispute => dispute.dates()))
  local = home_time.converted(spelling.unified(calendars), span, home)
  prove every dispute in disputes {
    stands(dispute, local) == has_grounds(dispute, spelled, home)
  } by {
    prove every day in dispute.dates() { span.has(day) }
    stands_at_home(dispute, local, spelled, span, home)
  }

  Set.of(disputes.filter(dispute => not stands(dispute, local)))
}

// Takes calendars that have been converted to the clock at home.
fn stands(dispute: Dispute, calendars: Calendars) -> Bool {
  dispute.is_titled_by_first_version()
    and stands_for(:director, dispute, calendars)
    and stands_for(:team, dispute, calendars)
}

fn stands_for(side: Side, dispute: Dispute, calendars: Calendars) -> Bool {
  is_agreed = dispute.meeting(side) is some(meeting) and holds(calendars.of(side.other()), meeting)
  not is_agreed and is_true_of(side, dispute, calendars)
}

proof fn stands_at_home(
  dispute: Dispute,
  local: Calendars,
  calendars: Calendars,
  span: Period,
  home: Str,
) {
  require every day in dispute.dates() { span.has(day) }
  require every side: Side {
    home_time.adds_nothing(local.of(side), calendars.of(side), home)
      and home_time.loses_nothing(local.of(side), calendars.of(side), span, home)
  }

  claim stands(dispute, local) == has_grounds(dispute, calendars, home)

  home_time.means_the_same(local.director, calendars.director, span, home)
  home_time.means_the_same(local.team, calendars.team, span, home)
  prove every side: Side {
    if dispute.versions.of(side) is :held(meeting, planned) {
      span.has(meeting.day) and span.has(planned)
    }
  }

  prove every side: Side {
    version = dispute.versions.of(side)
    is_canceled_in(local.of(side.other()), version)
        == cancels_at_home(calendars.of(side.other()), version, home)
      and is_canceled_in(local.of(side), version)
        == cancels_at_home(calendars.of(side), version, home)
  }
}
