import ../desk
import ../formats/preview
import ../rules/notices { Entry }
import ../rules/sides { Side }

// Shows what these would cancel or move if they were added, and which notices would do neither.
pub view NoticePreview(side: Side, entries: List<Entry>) {
  live addition = notices.add(desk.calendars.of(side), entries, desk.home_zone)
  live effects = Set.of(@addition.effects.map(it => preview.effect(it))).keys()

  <div class="previews" aria-live="polite">
    if not @effects.is_empty() {
      <div class="alert changes">
        <strong>"Adding this changes what's in the calendar."</strong>
        <ul>
          for effect in @effects { <li>{effect}</li> }
        </ul>
      </div>
    }
    if not @addition.warnings.is_empty() {
      <div class="alert warning idle">
        <strong>
          "{@addition.warnings.size.with_noun("notice", "notices")} would change no existing meeting."
        </strong>
        <ul>
          for index, warning in @addition.warnings key index {
            <li>{preview.warning(warning.0, warning.1, desk.home_zone)}</li>
          }
        </ul>
      </div>
    }
  </div>
}
