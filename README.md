# Dinner Ready Together

A cooking timeline that works backward from serving time, and gets several dishes through one oven, a few burners and one pair of hands. It runs in the browser with no server, and keeps your plan there. It's written in Stet, whose pages are experimental, and has been tried only in Chromium.

    stet run --watch    # serves it at http://127.0.0.1:8080
    stet test           # runs the tests, some of them in Chromium
    stet prove          # proves the claims
    stet release        # writes the site to site/dist

## Using it

It opens on a sample dinner, with three clashes left for you to clear.

1. Set the time of dinner, and describe your stove under **Kitchen**.
2. **Add a dish**, ready-made or your own. Each step says how long it takes, whether it needs your hands, a burner or the oven, and how long its result can wait. Click a dish's name to change it.
3. **Add an away time** for when you're asleep or out. Click its name on the timeline to change or remove it.
4. Drag steps to clear the clashes, which are red, and the waits that are too long, which are blue. Or press **Sort it out for me**, which keeps close to your layout.
5. **Rehearse** plays the day through on a picture of your stove.
6. **Print the list**, which merges every step with when to turn the oven up, down and off.

A drag goes by 5 minutes, or back to just where the step was. A step also moves by the left and right arrows (5 minutes, or 1 with Shift), by Page Up and Page Down (an hour), or to a time and day that you type. The timeline then scrolls sideways to show the step's start, unless that's already in view. A finger rests on a step to lift it, and Escape gives up a drag. Ctrl+Z undoes a change and Ctrl+Shift+Z redoes it, even from a time that you've typed. In a name, they work on your typing. If you've typed a step's start and not yet moved it there, Ctrl+Z takes back just that. The **⋯** menu starts a new meal, and saves or opens a plan as a file.

The browser asks before a reload or a closed tab loses a dish, an away time, a kitchen or a meal's name that hasn't been saved, though a phone may not.

Starting an empty meal, loading the sample or opening a file replaces the meal that's there. Each asks first, unless that meal has neither dishes nor away times, or is the untouched sample in whatever kitchen. A new name, a new time of dinner or an away time counts as touching it. If another tab changes the plan while the question is open, accepting replaces nothing, and the page says why. Undo brings a meal back only until you reload, or another tab changes the plan.

All of a browser's tabs share one plan. A form asks before it's saved over another tab's change to the same dish or away time, or to the kitchen. A tab that was asleep catches up when it's shown. If it has still missed a change, it refuses your next one, says so, and shows the plan as it is now.

## The rules

The proofs cover how a plan is worked out. What you see and do on the page is only tested: its words, clock times and degrees, the timeline, the rehearsal, the printout, dragging, scrolling, the forms and their questions, Undo and saving. So is that the page always comes to an answer, without stalling or failing.

| Rule | Proved, for every plan | Only tested |
|-|-|-|
| A dish's steps stay in order. | No step starts before an earlier one of its dish ends, or ends after dinner. New times are checked on every change, and refused if they'd break that. | That a saved dish which is out of order isn't read. |
| A step lands where it's put. | It lands there, or else as late as the rest of its dish allows. The dish's other steps move only if they're pushed, or are joined to it by steps that can't wait. Other dishes stay put. A move is ignored only if it would reach back over a week. A drag that keeps the dish on the timeline is rounded by two minutes at most, and not at all if you put the step back. | That the move goes to the step and the minute that you chose. |
| A step is saved as you entered it. | If the form saves a dish, each step has the name, minutes, hands, place, range, room and wait that you gave it, but for spaces around the name. So a backward range is never saved. | Which mistake the form names, and that it refuses nothing else. |
| Changing a dish keeps your times. | Each step goes straight on, or keeps its end, or is pushed just as far as [the rules for changing a dish](#changing-a-dish) say. Dishes of any other name stay as they are. | Telling which steps are new or led straight on, and when the others ended. |
| Dishes share the oven only when they fit and their ranges overlap, with time to change the heat. | A plan with no clash never gives you two jobs at once, or needs more burners or shelves than you have. It never needs two ranges at once that have no temperature in common, or needs the oven to heat or cool faster than it can. Every clash names at least one step. | How much room each size of dish counts for, and which times and steps a clash names. That heats clash only when an oven that's left on couldn't suit every dish. They can clash although switching off and preheating again would do. |
| Following the list gives every dish its range. | If no heats clash and you work the dial as the list says, the oven is within each step's range for every minute of it. It's never off or still preheating with a dish in it. The list never gives it two settings in one minute, and leaves it switched off by dinner. | That the dial isn't turned without need. That the oven goes off through a long gap, and with the last dish unless it's kept on for the plates. |
| The oven stays on for the plates only when it should. | The list has you warm the plates only if you've ticked them, the last oven step ends before dinner by two hours at most, and no away time is in their way. Then it always does, as that step ends, and it switches the oven off at dinner. It says that they aren't warmed just when an away time is all that stops them, and names one that does. | That the tick changes no other line, no clash and nothing that the button does, and moves no step. That switching off comes before serving. |
| A plan with no clash never needs you while you're away. | After the minute that you leave and before the one that you're back, the list asks nothing of you, though dinner may fall then. No step needs your hands or a burner while you're gone. Unless the oven may stay on, it's empty and the list has switched it off, even if you've ticked the plates. | That an away time clashes only when it should, and which steps it names. The list's lines for leaving. |
| The list has every step exactly once, at its time. | Each step is listed once, at its start, and the list is in order of time. | |
| The list takes each dish out once, on time. | A step in the oven or on a burner has exactly one line that takes the dish out or off. That's at the step's end, before any step that begins then. There's none if the dish's next step goes straight on in the same place, and no other step has one. | The order of the other lines within a minute. |
| It shows what will go cold. | A step is reported exactly when its result sits for longer than it can wait. | The number of minutes that's reported. |

What's proved about the oven's heat has three limits:

- It's about an oven that changes heat at exactly the kitchen's rates. That oven is ready after the preheating time if it hasn't been on yet, or has been off for long enough to fall from 500°F to 200°F.
- It leaves out the minutes in which a dish stays in while the heat changes between two of its own steps.
- It promises nothing while any heats clash, even for a step that isn't marked as clashing.

### Sort it out for me

These are proved:

- **It changes only the steps' times.** It keeps the kitchen, the time of dinner, the away times, every name, and what each step is and needs.
- **It never makes a plan worse.** If it changes anything, fewer steps are in clashes, or as many with fewer minutes of waiting too long. So it may let something go cold to clear a clash. A step counts once for each clash that it's in. Counting those steps and minutes is only tested.
- **It never leaves you one drag from all clear.** If moving one step to any minute of the week, as a drag would, leaves no clash and nothing waiting too long, then one press leaves the plan all clear. That goes for the layout that you had, and for the one that it leaves you.

This is checked on every press, though the check itself is only tested:

- **It leaves joined steps joined.** A step is joined to its dish's next one if it can't wait at all, and ends just as that begins. They stay that way even if more waiting then falls elsewhere. The one exception is a run of joined steps that, cooked alone, leaves no time for its own change of heat. That may be parted, and only between the steps whose heats clash. A dish's last step may still be moved away from dinner.

These are only tested:

- **It clears the clashes if there's room.** With no away times, that's when all the steps would fit in a week one after another, with the longest change of heat for each bake. A step that's too big for the oven still clashes. The button is tested on generated meals of up to 48 steps, and its search on far larger ones. For a meal with away times, see below.
- **It tries making dishes ahead** before it settles for something waiting too long. It sets aside each dish whose last step can wait any time, and sorts the rest. Then it slides each one earlier, whole, just until nothing is in its way, and takes that layout if it's better. A dish's own waits are closed up first if that leaves less waiting too long, or if it wouldn't fit in the week otherwise. One that still doesn't fit is sorted with the rest, by a shorter search. This can double the time of a press.
- **Adding dishes that keep leaves no more waiting too long,** if each is all clear by itself, and there's room for them while you're at home.
- **Its message names each kind of trouble that's left.**

Anything else that takes two or more drags, such as making ahead a dish that keeps for only a day, is left to a search that makes small changes at random. So it can leave something waiting although a better layout exists, and a second press may find that.

## Changing a dish

When you add or remove steps, change their minutes or put them in another order, no other dish moves, and:

- A step that led to what now follows it, a step or dinner, with no waiting on the way, still goes straight on to it.
- Any other step ends when it did, or earlier only as far as the next one pushes it.
- A new step goes just before what follows it.
- If the dish would then reach back over a week, it begins at the week's start, and pushes its later steps only as far as it must.

Steps in another order go by the same rules. One that you put ahead of a step that used to come before it didn't lead to that step, so it ends when it did or is pushed earlier.

The form refuses an oven step whose From is hotter than its Up to, and names the step. Equal temperatures are fine.

## Away times

An away time has a name, a time of leaving, a time of return and a day, which is every day or the one that you leave on. A return that's earlier than the leaving is on the next day. It stays at its clock times when dinner moves, and adding one moves no step. A blank name is refused, and so are two equal times.

The form also refuses one on the day that leaves at dinner or later, and suggests the day before or every day. One that's already in a plan or a file stays, and so does one that you move dinner ahead of. You can remove that, but its form saves it only once it leaves before dinner.

You can still act in the minute that you leave, and in the minute that you return. It's a clash if:

- a line of the list falls strictly between those two, whether it begins a step, takes a dish out or works the dial. "Dinner is served" never clashes, and nor does another away time's line;
- a step needs your hands or a burner for any of that time;
- the oven is on for any of that time, even empty or preheating, unless you've ticked "The oven may stay on".

Each away time is judged by itself, and gives one clash at most each time that you leave. The clash names every step at fault. For the dial or an empty oven that's the next oven step to begin, or all that begin in that minute. Switching off is put down to the dish that comes out then, and not to a later one. The dial's lines stay where they'd be with no away times, apart from the plates', which give way.

The timeline shades each away time, but doesn't grow to reach one. The rehearsal says that you're away from the minute that you leave, up to the one in which you're back. The list has a line for each leaving from its first minute until before dinner, after that minute's other lines.

**Sort it out for me** clears these clashes too, even if something then waits too long, and never changes an away time. If one is left, its message says that an away time is in the way. It says so too if steps are left clashing with each other, although they'd fit in a week with no away times.

It's sure to clear every clash if each dish fits the oven, and this sum works out:

1. Give each dish the time of its steps. For each bake, add a preheating and the longest change of heat, which come to 75 minutes in the usual kitchen.
2. Take the stretches at home, in the week before dinner, that are at least as long as the longest dish.
3. Take that dish's time off all of them but one. What's left has to be enough for all the dishes together.

So with only a night's sleep from 11:00 PM to 7:30 AM, a single dish is sure of room if its time comes to 15½ hours at most. That's only tested, on generated meals of up to 48 steps. Beyond it the button often finds room, but may not.

With away times the search makes fewer tries, so that a press takes about twice as long at most. One case is slower. If only the dial is in the way, every drag of every dish has to be tried. In a plan of four days with ten bakes that keep, that took three to four times as long, or 2 seconds.

Away times belong to the meal. They're saved with it, go when it's replaced, and are covered by Undo. Older plans and files open with none.

## Warming the plates

Tick "Warm the plates in the oven" under **Kitchen**. It's kept like the kitchen's other settings, and older plans and files open with it unticked. Ticking or unticking it moves no step.

If the meal's last oven step then ends before dinner, and no more than two hours before, the list says "Set the oven to 200°F to warm the plates" (or 90°C) in place of switching off, even if the oven is at that heat already. It's switched off at dinner, before "Dinner is served". The heat lane and the rehearsal show it falling at the kitchen's rate, and it needn't get all the way down.

Otherwise the tick changes nothing. The oven is never lit just for the plates, and still goes off through a long gap between bakes. The plates have no row, take no shelf and don't tie up your hands.

**The plates give way to away times.** They're skipped if you'd be away while the oven is on for them and it may not stay on, or if you wouldn't be there to switch it off at dinner. The oven then goes off with the last dish. Above its first line, the list says that the plates aren't warmed and names an away time that's in the way, and so does the printout. It says nothing if they wouldn't have been warmed anyway. So ticking never makes a clash, or changes what **Sort it out for me** does.

## A dish that's baked at two heats

When an oven step goes straight on to the same dish's next oven step, and their ranges have no temperature in common, the dish stays in and the list says when to turn the dial.

- The first step has its range right to its end. The heat changes in the opening minutes of the second, which needs its range once there's been time to go between the nearest ends of the two ranges.
- If that takes longer than the whole second step, it's a clash.
- No other dish gets this allowance. One that's in during the change, or follows it, needs its own range throughout.
- With any wait between the two steps, the dish comes out, and the whole change has to fit in the wait.
- With three heats in a row, the oven also needs time to cross the middle step's range before that step ends.
- **Sort it out for me** doesn't take the dish out if it can't wait for as long as the change takes, unless leaving it in is a clash in itself.

## Where the brief was silent

- A plan may have clashes while you work on it, since you have to see one to drag it clear. It can be printed that way, but the printout says that it can't be cooked, and marks the steps.
- Temperatures are the marks of a cookbook's conversion table, from 200°F to 500°F by 25°F, so a plan is the same in either scale. Celsius has no 170 or 210, so give a range such as 160–180°C.
- The oven heats and cools at steady rates, and preheating takes the same time for any temperature. The dial may be turned past a dish's range a few minutes before that dish comes out, if the oven won't leave the range until then.
- Room in the oven is counted in half shelves, and dishes are assumed to be movable between shelves.
- Putting a dish in, taking it out and turning the dial take no time, and don't tie up your hands.
- A step whose result can't wait at all moves together with the next one.
- The times above the timeline thin out to stay apart at any width. Its scale follows the window too, until you zoom.
- A plan reaches back a week at most. It has no date, so it doesn't know if the clocks change overnight.

## The code

site/src/rules has the rules and their claims, with no vars or views. away_clashes.stet there judges the away times, untangle.stet is the button, safety.stet has the harms that must never happen, warmth.stet has the oven that they speak of, and proofs/ has the longer lemmas. plan.stet and rehearsal.stet hold the state, views/ draws it, and site/styles styles it.

It uses Stet's look, icons, dialogs, menus, toasts, tooltips, shortcuts, extra/undo, and extra/sortable with its dragging. These parts were left:

- extra/data_table, since the instructions are a list in one order that must never be sorted, filtered or paged. The away times aren't a table either, but lanes of the timeline.
- extra/zoomable, which scales a whole picture and pans by dragging. The timeline stretches only its time, and a drag there moves a step.
- widgets/range_slider, since the Celsius marks aren't evenly spaced, so its thumbs' values couldn't be the temperatures.
