// The lanes under the dishes, which show how they add up in the kitchen.
import icons { Icon }
import ../plan
import ../rules/axis { Axis }
import ../rules/kitchen { Resource }
import ../rules/usage
import ./colors { color_of }
import ./heat_lane { HeatLane }

pub view KitchenLanes(span: Axis) {
  kitchen = plan.shown.kitchen

  <div class="kitchen-lanes">
    <UsageLane resource={:hands} span={span}><Icon name={icons.hand}/>"Your hands"</UsageLane>
    <UsageLane resource={:burners} span={span}>
      <Icon name={icons.flame}/>{kitchen.burners.with_noun("burner", "burners")}
    </UsageLane>
    <UsageLane resource={:shelves} span={span}>
      <Icon name={icons.microwave}/>{kitchen.shelves.with_noun("oven shelf", "oven shelves")}
    </UsageLane>
    <HeatLane span={span}/>
  </div>
}

// Each dish fills its share of the lane's height, so a full lane is a resource that's used up.
view UsageLane(resource: Resource, span: Axis, children: view()) {
  capacity = plan.shown.kitchen.capacity(resource)

  <div class="lane usage-{resource.name}">
    <div class="lane-label">children()</div>
    <div class="track">
      for i, stretch in usage.stretches(plan.bookings, resource) key i {
        <div
          class="stretch"
          class.crowded={stretch.load > capacity}
          style.left="{span.left(stretch.from)}%"
          style.width="{span.width(stretch.to - stretch.from)}%"
        >
          for id in stretch.steps key id.dish {
            share = F64(plan.shown.booking(id).demand(resource)) / F64(max(capacity, stretch.load))
            <div class="color-{color_of(id.dish)}" style.height="{100.0 * share}%"></div>
          }
        </div>
      }
    </div>
  </div>
}
