# Dinner Ready Together

A cooking timeline that works backward from serving time, and gets several dishes through one oven, a few burners and one pair of hands. It runs in the browser with no server, and keeps your plan there. It's written in Stet, whose pages are experimental, and has been tried only in Chromium.

    stet run --watch    # serves it at http://127.0.0.1:8080
    stet test           # runs the tests, some of them in Chromium
    stet prove          # proves the claims
    stet release        # writes the site to site/dist

## Using it

It opens on a sample dinner, with three clashes left for you to clear.

1. Set the time of dinner, and describe your stove under **Kitchen**.
2. **Add a dish**, ready-made or your own. Each step says how long it takes, whether it needs your hands, a burner or the oven, and how long its result can wait. Click a dish's name to change it.
3. Drag steps to clear the clashes, which are red, and the waits that are too long, which are blue. Or press **Sort it out for me**, which keeps close to your layout.
4. **Rehearse** plays the day through on a picture of your stove.
5. **Print the list**, which merges every step with when to turn the oven up, down and off.

A step also moves by the left and right arrows (5 minutes, or 1 with Shift), by Page Up and Page Down (an hour), or to a time and day that you type. A finger rests on a step to lift it, and Escape gives up a drag. Ctrl+Z undoes a change. The **⋯** menu starts a new meal, and saves or opens a plan as a file.

## The rules

| Rule | Proved, for every plan | Only tested |
|-|-|-|
| A dish's steps stay in order. | No dish has a step that starts before an earlier one ends, or that ends after dinner. New times are checked on every change, and refused if they'd break that. | That a step lands where it's put, and pushes the others no more than it must. That a saved dish which is out of order isn't read. |
| Dishes share the oven only when they fit and their ranges overlap, with time to change the heat. | A plan in which no clash is found never gives you two jobs at once, or needs more burners or shelves than you have. It never needs two ranges at once that have no temperature in common, or needs the oven to heat or cool faster than it can. That counts every moment of every oven step, apart from the change between two of a dish's own steps. | That there are no false alarms: on generated plans, heats clash just when no turns of the dial could suit every dish. How much room each size of dish counts for, that a pan counts as one burner, and the times and steps that each clash names. |
| The oven's settings suit what's in it. | Within one spell with the oven on, and if no temperatures clash, each setting is within a step's range, or far enough from when that range is needed to change the heat. | Splitting the day into spells, preheating, and turning the settings into lines of the list. So it's only tested that following the list gives every dish its range, by a pretend oven that follows it minute by minute for generated plans and kitchens. |
| The list has every step exactly once, at its time. | The list that the page is given has each step once, at that step's start, and is in order of time. | That the page and its printout show that list, with the same clock times as the timeline. |
| It shows what will go cold. | A step is reported exactly when its result sits for longer than it can wait. | The minutes and the sentences that are shown. |

**Sort it out for me** never leaves you one drag away from an all-clear plan. If moving one step to any minute of the week, and pushing its dish along as a drag does, would leave no clash and nothing waiting too long, then one press leaves the plan all clear. That goes for the layout that you had, and for the one that its search ends on. This is proved, and so is that it leaves what each step is and needs as it was.

The promise stops at one drag. Where it would take two or more, the search can leave something waiting although a better layout exists, and a second press may find that. That it clears the clashes, when each dish fits the oven by itself, is only tested.

The proofs are about calls that return. The drawing, dragging, forms, Undo and saving are only tested.

## A dish that's baked at two heats

When an oven step goes straight on to the same dish's next oven step, and their ranges have no temperature in common, the dish stays in and the list says when to turn the dial.

- The first step has its range right to its end. The heat changes in the opening minutes of the second, which needs its range once there's been time to go between the nearest ends of the two ranges.
- If that takes longer than the whole second step, it's a clash.
- No other dish gets this allowance. One that's in during the change, or follows it, needs its own range throughout.
- With any wait between the two steps, the dish comes out, and the whole change has to fit in the wait.
- With three heats in a row, the oven also needs time to cross the middle step's range before that step ends.
- **Sort it out for me** doesn't take the dish out if it can't wait for as long as the change takes, unless leaving it in is a clash in itself.

## Where the brief was silent

- A plan may have clashes while you work on it, since you have to see one to drag it clear. It can be printed that way, but the printout says that it can't be cooked, and marks the steps.
- Temperatures are the marks of a cookbook's conversion table, from 200°F to 500°F by 25°F, so a plan is the same in either scale. Celsius has no 170 or 210, so give a range such as 160–180°C.
- The oven heats and cools at steady rates, and preheating takes the same time for any temperature. The dial may be turned past a dish's range a few minutes before that dish comes out, if the oven won't leave the range until then.
- Room in the oven is counted in half shelves, and dishes are assumed to be movable between shelves.
- Putting a dish in, taking it out and turning the dial take no time, and don't tie up your hands.
- A step whose result can't wait at all moves together with the next one.
- The times above the timeline thin out to stay apart at any width. Its scale follows the window too, until you zoom.
- A plan reaches back a week at most. It has no date, so it doesn't know if the clocks change overnight.

## The code

site/src/rules has the rules and their claims, with no vars or views. safety.stet there has the harms that must never happen, and its proofs/ has the longer lemmas. plan.stet and rehearsal.stet hold the state, views/ draws it, and site/styles styles it.

It uses Stet's look, icons, dialogs, menus, toasts, tooltips, shortcuts, extra/undo, and extra/sortable with its dragging. These parts were left:

- extra/data_table, since the instructions are a list in one order that must never be sorted, filtered or paged.
- extra/zoomable, which scales a whole picture and pans by dragging. The timeline stretches only its time, and a drag there moves a step.
- widgets/range_slider, since the Celsius marks aren't evenly spaced, so its thumbs' values couldn't be the temperatures.
