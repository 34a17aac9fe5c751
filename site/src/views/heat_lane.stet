// The lane that charts the oven's heat.
import icons { Icon }
import ../plan
import ../rules/axis { Axis }
import ../rules/dial { Firing, Hold }
import ../rules/heat { Heat }
import ../rules/kitchen { Kitchen }
import ../rules/oven_plan { OvenPlan }
import ../rules/plates { Warming, plates_heat }

pub view HeatLane(span: Axis) {
  curves = curves_of(plan.oven, plan.shown.kitchen)

  <div class="lane heat">
    <div class="lane-label"><Icon name={icons.thermometer}/>"Oven heat"</div>
    <div class="track">
      <svg
        viewBox="{-span.minutes} 0 {span.minutes} {chart_height}"
        preserveAspectRatio="none"
        aria-hidden="true"
      >
        for i, curve in curves key i { <polyline points={curve.outline()}/> }
      </svg>
      for j, curve in curves key j {
        for i, hold in curve.holds key i { <HoldLabel hold={hold} span={span}/> }
      }
      if plan.oven.plates is :warmed(warming) and warming.hold() is some(hold) {
        <HoldLabel class="plates" hold={hold} span={span}/>
      }
    </div>
  </div>
}

view HoldLabel(hold: Hold, span: Axis, ...div) {
  <div
    class="hold"
    style.left="{span.left(hold.start)}%"
    style.width="{span.width(hold.end - hold.start)}%"
    ...
  >
    <span>{plan.shown.kitchen.scale.show(hold.heat)}</span>
  </div>
}

// The chart is drawn in marks of the dial, and a cold oven is five below the lowest.
const chart_height = 18

fn level(heat: Heat) -> Int { chart_height - 5 - heat }

fn points(hold: Hold) -> Text {
  "{hold.start},{level(hold.heat)} {hold.end},{level(hold.heat)}"
}

// One spell with the oven on, as it's drawn. `ending` has the points after the dishes' last hold.
data Curve { on_at: Int, holds: List<Hold>, ending: Text }

fn Curve.outline(self) -> Text {
  "{@on_at},{chart_height} {@holds.map(points).join(" ")} {@ending}"
}

fn curves_of(oven: OvenPlan, kitchen: Kitchen) -> List<Curve> {
  oven.firings.map(firing => match oven.plates {
    :warmed(warming) if warming.in_at == firing.off_at => kept_on(firing, warming, kitchen)
    else => switched_off(firing)
  })
}

// If heats clash, the oven may never get to its last one, which is then left out.
fn switched_off(firing: Firing) -> Curve {
  holds = firing.holds.filter(hold => hold.start <= firing.off_at)
  Curve { on_at: firing.on_at, holds, ending: "{firing.off_at},{chart_height}" }
}

// The heat falls from the last dish's as that comes out, and gets as far as it can by dinner.
fn kept_on(firing: Firing, warming: Warming, kitchen: Kitchen) -> Curve {
  at = warming.in_at
  holds = firing.holds.map(it => Hold { ..it, start: min(it.start, at), end: min(it.end, at) })
  marks_to_go = F64(warming.cooled_at) / F64(kitchen.cooling)
  fall = warming.hold().map(points) else "0,{(F64(level(plates_heat)) - marks_to_go).to_fixed(2)}"
  Curve { on_at: firing.on_at, holds, ending: "{fall} 0,{chart_height}" }
}
