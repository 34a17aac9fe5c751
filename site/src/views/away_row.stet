// One away time's lane of the timeline.
import icons { Icon }
import ../plan
import ../rules/away { Away }
import ../rules/axis { Axis }
import ../words
import ./dialogs

pub view AwayRow(away: Away, span: Axis) {
  parts = away.absences(plan.shown.served_at).filter_map(it => span.part_shown(it.from, it.to))

  <div class="lane away">
    <div class="lane-label">
      <button
        class="plain dish-name"
        aria-label="Change {away.name}, {words.hours(away)}"
        on.click={dialogs.open(:away(away))}
      >
        <span class="emoji"><Icon name={icons.door_open}/></span>
        <span>{away.name}</span>
        <Icon name={icons.pencil}/>
      </button>
    </div>
    <div class="track">
      for (from, to) in parts key from {
        <div
          class="absence"
          data-tip="{away.name} · {words.hours(away)}"
          style.left="{span.left(from)}%"
          style.width="{span.width(to - from)}%"
        >
          <span>{away.name}</span>
        </div>
      }
      if parts.is_empty() { <p>"{words.hours(away)}, outside the hours shown"</p> }
    </div>
  </div>
}
