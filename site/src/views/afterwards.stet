// The choice of what happens after the period, for each series that goes on differing.
import ../desk
import ../formats/words
import ../rules/following { differing_later }
import ../rules/sides { Side }
import ../rules/spelling

pub view Afterwards() {
  live differing = desk.subjects.filter(it => not it.disputes.is_empty()).map(it => it.title)
  live later = Set.of(differing_later(@differing, desk.calendars, desk.period, desk.home_zone))

  // A choice may have come just after another tab changed the period, and mustn't go unseen.
  live titles =
    @differing.filter(title => @later.has(title) or desk.followers.has(spelling.key(title)))

  if not @titles.is_empty() {
    <section class="card afterwards">
      <hgroup>
        <h3>"After the period"</h3>
        <p>
          "These also differ after {words.date(desk.period.last)}. A calendar that follows gets the other's later meetings in place of its own, but what it canceled stays canceled."
        </p>
      </hgroup>
      for title in @titles { <Following title={title}/> }
    </section>
  }
}

const followers: List<Side?> = [none, some(:director), some(:team)]

fn label(follower: Side?) -> Text {
  side = follower else return "Each keeps its own"
  "{side.label} follows the {side.other().name}"
}

view Following(title: Text) {
  var refused: Side? = none
  live current = desk.followers.get(spelling.key(title))

  fn choose(follower: Side?) {
    @refused = if desk.follow(title, follower) { none } else { follower }
  }

  task forget_refusal {
    restart on desk.calendars

    @refused = none
  }

  <div class="following" role="group" aria-label="{title} after the period">
    <strong>{title}</strong>
    <div class="segmented">
      for index, follower in followers key index {
        <button aria-pressed={follower == @current} on.click={choose(follower)}>
          {label(follower)}
        </button>
      }
    </div>
    if @refused is some(side) {
      <p class="alert warning" role="alert">
        "The {side.name} can't follow the {side.other().name}, since the {side.name}'s calendar has a canceled repeat of “{title}” with no end. Following could bring its meetings back. Give that repeat an end, or delete it, under Calendars."
      </p>
    }
  </div>
}
