// The lanes under the dishes, which show how they add up in the kitchen.
import icons { Icon }
import ../plan
import ../rules/axis { Axis }
import ../rules/dial { Firing, Hold }
import ../rules/heat { Heat }
import ../rules/kitchen { Kitchen, Resource }
import ../rules/usage

pub view KitchenLanes(span: Axis) {
  kitchen = plan.shown.kitchen

  <div class="kitchen-lanes">
    <UsageLane resource={:hands} span={span}><Icon name={icons.hand}/>"Your hands"</UsageLane>
    <UsageLane resource={:burners} span={span}>
      <Icon name={icons.flame}/>{kitchen.burners.with_noun("burner", "burners")}
    </UsageLane>
    <UsageLane resource={:shelves} span={span}>
      <Icon name={icons.microwave}/>{kitchen.shelves.with_noun("oven shelf", "oven shelves")}
    </UsageLane>
    <HeatLane span={span}/>
  </div>
}

// Each dish fills its share of the lane's height, so a full lane is a resource that's used up.
view UsageLane(resource: Resource, span: Axis, children: view()) {
  capacity = plan.shown.kitchen.capacity(resource)

  <div class="lane usage-{resource.name}">
    <div class="lane-label">children()</div>
    <div class="track">
      for i, stretch in usage.stretches(plan.bookings, resource) key i {
        <div
          class="stretch"
          class.crowded={stretch.load > capacity}
          style.left="{span.left(stretch.from)}%"
          style.width="{span.width(stretch.to - stretch.from)}%"
        >
          for id in stretch.steps key id.dish {
            share = F64(plan.shown.booking(id).demand(resource)) / F64(max(capacity, stretch.load))
            <div class="color-{id.dish % 8}" style.height="{100.0 * share}%"></div>
          }
        </div>
      }
    </div>
  </div>
}

view HeatLane(span: Axis) {
  <div class="lane heat">
    <div class="lane-label"><Icon name={icons.thermometer}/>"Oven heat"</div>
    <div class="track">
      <svg
        viewBox="{-span.minutes} 0 {span.minutes} {chart_height}"
        preserveAspectRatio="none"
        aria-hidden="true"
      >
        for i, firing in plan.firings key i {
          <polyline points={outline(firing, plan.shown.kitchen)}/>
        }
      </svg>
      for j, firing in plan.firings key j {
        for i, hold in reached(firing) key i {
          <div
            class="hold"
            class.plates={firing.is_for_plates(i)}
            style.left="{span.left(hold.start)}%"
            style.width="{span.width(hold.end - hold.start)}%"
          >
            <span>{plan.shown.kitchen.scale.show(hold.heat)}</span>
          </div>
        }
      }
    </div>
  </div>
}

// The chart is drawn in marks of the dial, and a cold oven is five below the lowest.
const chart_height = 18

fn level(heat: Heat) -> Int { chart_height - 5 - heat }

fn reached(firing: Firing) -> List<Hold> {
  firing.holds.filter(hold => hold.start <= firing.off_at)
}

fn outline(firing: Firing, kitchen: Kitchen) -> Text {
  var held =
    reached(firing).map(hold => "{hold.start},{level(hold.heat)} {hold.end},{level(hold.heat)}")

  // It may still be on its way down for the plates when it's switched off.
  if firing.plates_at is not none
      and firing.holds.last() is some(plates)
      and plates.start > firing.off_at {
    marks_to_go = F64(plates.start - firing.off_at) / F64(kitchen.cooling)
    held.push("{firing.off_at},{(F64(level(plates.heat)) - marks_to_go).to_fixed(2)}")
  }

  "{firing.on_at},{chart_height} {held.join(" ")} {firing.off_at},{chart_height}"
}
