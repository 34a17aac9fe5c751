# Dinner Ready Together

This page helps a cook get several dishes through one oven, a few burners and one pair of hands. You enter each dish as steps, and it lays them out backward from dinner. It shows where steps get in each other's way and what will go cold, and prints one timed list for the whole meal. It runs in your browser, and keeps your plan there.

## Start it

The page is written in Stet. Run the first of these commands in this folder, and open http://127.0.0.1:8080.

    stet run --watch    # serves the page
    stet test           # runs the tests, some of them in Chromium
    stet prove          # proves the claims
    stet release        # writes the site to site/dist

## Plan a meal

The page opens on a sample dinner, with three clashes for you to clear. Here is a smaller meal to try first.

1. Open the **⋯** menu, and choose **Start an empty meal**. Set the time after "on the table at" to 6:00 PM.
2. Press **Add a dish**, choose the ready-made **Green beans**, and press **Done**.
3. Press **Add a dish** and then **Write your own dish**, and name it Salmon. Call step 1 Season, and tick **Needs my hands**. Press **Add a step**, call that one Bake, give it 15 minutes, and set **Where** to "In the oven". Press **Save dish**.
4. The page shows a clash in red, "Not enough hands", since you'd be seasoning the salmon while you trim the beans. Click **Trim** on the timeline and press the left arrow three times, or drag it to 5:25 PM. The page now says "No clashes".
5. Press **Print the list**. It has these lines, with each step's length and needs under it:

       5:25 PM  Green beans: Trim
       5:30 PM  Preheat the oven to 350°F
       5:35 PM  Salmon: Season
       5:45 PM  Salmon: Bake
       5:50 PM  Green beans: Steam
       6:00 PM  Green beans off the heat
       6:00 PM  Salmon out of the oven
       6:00 PM  Switch the oven off
       6:00 PM  Dinner is served

For a meal of your own, change the usual stove to yours under **Kitchen**, and **Add an away time** for when you're asleep or out. Click the name of a dish or an away time to change or remove it. **Sort it out for me** moves the steps for you, and **Rehearse** plays the day through on a picture of your stove.

## What is proved, and what is only tested

Of [the rules](#the-rules) below, **those under the word "Proved" hold for every plan, and all the others are only tested.** The main proofs are that a dish's steps stay in order, that a plan with no clash fits your kitchen, and that the list has every step once, at its time.

The proofs cover how a plan is worked out. What you see and do is only tested: the words, clock times and degrees, the timeline, the rehearsal, the printout, dragging, the forms, Undo and saving. So is that the page comes to an answer without failing.

## Limits

- The page needs a host of plain files, and doesn't open from a file on your disk.
- Stet's pages are experimental, and this one has been tried only in Chromium.
- A plan has no date, so it doesn't know if the clocks change overnight.
- A long step name runs out of "To sort out".
- A slow oven stays on, empty, through a longer gap. The usual one goes off for a gap of 75 minutes, but one that cools half as fast needs 135.
- The dial can be turned twice where once would do. It may go up to 350°F for one dish and 425°F for the next, though 425°F suits both.
- You count as home in the minute where two away times touch.
- Opening a file over the untouched sample replaces the kitchen without asking.
- The timeline doesn't follow a drag, so a step can land out of sight.
- **Sort it out for me** gets slower as the plan grows, above all if only the dial is in an away time, since every drag then has to be tried. With 22 dishes over six days, such a press held the page for 23 seconds.

## The rules

### Dishes and steps

A step says how long it takes, whether it needs your hands, and whether it's on the counter, on a burner or in the oven. An oven step, or *bake*, also has a range of temperatures, and takes up some room. Each step says how long its result can wait for the next step, or for dinner. It's *joined* to the next step if it can't wait at all, and ends just as that begins.

Proved:

- No step starts before an earlier one of its dish ends, ends after dinner, or starts over a week before it. New times are checked on every change, and refused if they'd break that.
- If the form saves a dish, each step is just as you entered it, but for spaces around its name.
- A step is reported as going cold exactly when its result sits for longer than it can wait.

Only tested:

- The timeline shows such a wait in blue, with its minutes.
- The form refuses only mistakes, and says what's wrong. It names any bake whose From is hotter than its Up to. Equal temperatures are fine.
- A saved dish whose steps are out of order isn't read.

### Moving a step

Proved:

- A step lands where it's put, or else as late as the rest of its dish allows. The dish's other steps move only if they're pushed or are joined to it, and other dishes stay put. A move is ignored only if it would reach back over a week.
- A drag that keeps the dish on the timeline is rounded by two minutes at most, and not at all if you put the step back.

Only tested:

- A drag moves the step that you chose, by fives of minutes. A finger rests on a step to lift it, and Escape gives up a drag.
- The left and right arrows move a step by 5 minutes, or by 1 with Shift, and Page Up and Page Down by an hour. You can also type its time and day. After these moves, the timeline scrolls sideways to the step's start, unless that's already in view.
- The times above the timeline thin out to stay apart at any width. Its scale follows the window too, until you zoom.

### Changing a dish

Proved, when you add or remove steps, change their minutes or put them in another order:

- A step that led to what now follows it, a step or dinner, with no waiting on the way, still goes straight on to it. A new step also goes just before what follows it.
- Any other step ends when it did, or earlier only as far as the next one pushes it.
- If the dish would then reach back over a week, it begins at the week's start, and pushes its later steps only as far as it must.
- Dishes of any other name stay as they are.

Telling which steps are new or led straight on, and when the others ended, is only tested. A step that you put ahead of one that used to come before it didn't lead to that one.

### Clashes

A *clash* is something that stops the plan from being cooked. A plan may have some while you work on it. It's *all clear* when it has none, and nothing waits too long.

Temperatures are the marks of a cookbook's conversion table, from 200°F to 500°F by 25°F, so a plan is the same in either scale. Celsius has no 170 or 210, so give a range such as 160–180°C. The oven heats and cools at steady rates, and preheating takes the same time for any temperature. Putting a dish in, taking it out and turning the dial take no time, and don't tie up your hands.

Proved:

- A plan with no clash never gives you two jobs at once, or needs more burners or shelves than you have.
- It never needs two ranges at once that have no temperature in common, or needs the oven to heat or cool faster than it can.
- Every clash names at least one step.

Only tested:

- Room in the oven is counted in half shelves, and dishes can be moved between shelves.
- A clash names the right times and steps.
- Heats clash only when an oven that's left on couldn't suit every dish. So they can clash although switching off and preheating again would do.

### A dish that's baked at two heats

When a bake goes straight on to the same dish's next bake, and their ranges have no temperature in common, the dish stays in and the list says when to turn the dial.

- The first bake has its range right to its end. The heat changes in the opening minutes of the second, which needs its range once there's been time to go between the nearest ends of the two ranges. If that takes longer than the whole second bake, it's a clash.
- Any other dish that's in during the change, or follows it, needs its own range throughout.
- With any wait between the two bakes, the dish comes out, and the whole change has to fit in the wait.
- With three heats in a row, the oven also needs time to cross the middle bake's range before that bake ends.

### The list

Proved:

- Each step is listed exactly once, at its start, and the list is in order of time.
- A step in the oven or on a burner has exactly one line that takes the dish out or off. That's at the step's end, before any step that begins then. There's none if the dish's next step goes straight on in the same place, and no other step has one.
- If no heats clash and you work the dial as the list says, the oven is within each bake's range for every minute of it, apart from a dish's own change between two heats. It's never off or still preheating with a dish in it. The list never gives it two settings in one minute, and leaves it switched off by dinner.

That last proof is about an oven that changes heat at exactly the kitchen's rates. It's ready after the preheating time if it hasn't been on yet, or has been off for long enough to fall from 500°F to 200°F. The proof promises nothing while any heats clash, even for a step that isn't marked as clashing.

Only tested:

- The oven goes off with the last dish, unless it's kept on for the plates. It goes off between bakes if it would be empty for long enough to make that fall and be preheated again.
- The dial may be turned past a dish's range a few minutes before that dish comes out, if the oven won't leave the range until then.
- Within a minute, the dial's lines come before the steps, and a step that needs your hands comes last.
- A plan with clashes can be printed, but the printout says that it can't be cooked, and marks the steps.

### Away times

An away time has a name, a time of leaving, a time of return and a day, which is every day or the one that you leave on. A return that's earlier than the leaving is on the next day. It stays at its clock times when dinner moves, and adding one moves no step. You can still act in the minute that you leave, and in the minute that you return.

Proved, for each away time of a plan with no clash:

- The list asks nothing of you between those two minutes. "Dinner is served" may fall then, and so may another away time's line.
- No step needs your hands or a burner while you're gone.
- Unless you've ticked "The oven may stay on", the oven is empty and switched off, and not even preheating.

Only tested:

- An away time clashes only if one of those three would be broken. Each is judged by itself, and gives one clash at most each time that you leave. The dishes' lines for the dial stay where they'd be with no away times.
- The clash names every step at fault. For the dial or an empty oven that's the next bake to begin, or all that begin in that minute. Switching off is put down to the dish that comes out then.
- The form refuses a blank name, and two equal times. It also refuses one on the day that leaves at dinner or later, and suggests the day before or every day. Such a one stays if it's already in a plan or a file, or if you move dinner ahead of it. You can remove it, but not save it again until it leaves before dinner.
- The timeline shades each away time, but doesn't grow to reach one. The rehearsal says that you're away from the minute that you leave, up to the one in which you're back. The list has a line for each leaving from its first minute until before dinner, after that minute's other lines.

### Warming the plates

Tick "Warm the plates in the oven" under **Kitchen**. The plates are then *due* if the meal's last bake ends before dinner, by two hours at most. An away time is *in their way* if you wouldn't be there to switch off at dinner, or if you'd be out while the oven is on for them and it may not stay on.

Proved:

- The list has you warm the plates just when they're due and no away time is in their way. It does so as the last bake ends, and switches the oven off at dinner.
- It says that they aren't warmed just when they're due and an away time is in their way, and it names one that is.

Only tested:

- The line is "Set the oven to 200°F to warm the plates" (or 90°C), in place of switching off, even if the oven is at that heat already. The switching off comes before "Dinner is served".
- The heat lane and the rehearsal show the oven falling at the kitchen's rate, and it needn't get all the way down.
- The note that they aren't warmed is above the list's first line, and is printed too. Of several away times in their way, it names the one that was added first.
- The tick changes nothing else: no step, no other line, no clash and nothing that the button does. The plates have no row, take no shelf and don't tie up your hands.

### Sort it out for me

Proved:

- It changes nothing but the steps' times.
- If it changes anything, fewer steps are in clashes, or as many with fewer minutes of waiting too long. So it may let something go cold to clear a clash, even one with an away time. A step counts once for each clash that it's in, though counting those steps and minutes is only tested.
- If moving one step to any minute of the week would make the plan all clear, then one press does. That goes for the layout that you had, and for the one that it leaves you.

Every press is checked to leave joined steps joined, even if more waiting then falls elsewhere, but that check is only tested. The one exception is a run of joined steps that, cooked alone, leaves no time for its own change of heat. That may be parted, and only between the steps whose heats clash. A dish's last step may still be moved away from dinner.

Only tested:

- It keeps close to your layout.
- It doesn't take a dish out between two heats if that can't wait for as long as the change takes, unless leaving it in is a clash in itself.
- Before it settles for something waiting too long, it tries making ahead the dishes that *keep*, whose last step can wait any time. It sorts the rest, slides each of these earlier, whole, just until nothing is in its way, and takes that layout if it's better. A dish's own waits are closed up first if that leaves less waiting too long, or if it wouldn't fit in the week otherwise. One that still doesn't fit is sorted with the rest, by a shorter search.
- Adding dishes that keep leaves no more waiting too long, if each is all clear by itself, and there's room for them while you're at home.
- Anything else that takes two or more drags, such as making ahead a dish that can wait only a day, is left to a search that makes small changes at random, and fewer of them if there are away times. So it can leave something waiting although a better layout exists, and a second press may find that.
- Its message names each kind of trouble that's left. It says that an away time is in the way if one still clashes, or if steps still clash with each other although they'd fit in a week with no away times.
- It clears every clash if there's room, though a step that's too big for the oven still clashes. That's tested on generated meals of up to 48 steps, and its search on far larger ones with no away times.

With no away times, there's room if all the steps would fit in a week one after another, with the longest change of heat for each bake. With away times it often finds room, but is sure to only if each dish fits the oven, and this sum works out:

1. Give each dish the time of its steps. For each bake, add a preheating and the longest change of heat, which come to 75 minutes in the usual kitchen.
2. Take the stretches at home, in the week before dinner, that are at least as long as the longest dish.
3. Take that dish's time off all of them but one. What's left has to be enough for all the dishes together.

So with only a night's sleep from 11:00 PM to 7:30 AM, a single dish is sure of room if its time comes to 15½ hours at most.

### Saving, Undo and other tabs

- The plan is saved in the browser with its kitchen and its away times, and the **⋯** menu saves or opens it as a file. Older plans and files open with no away times, and with the plates unticked.
- Ctrl+Z undoes a change to any of it and Ctrl+Shift+Z redoes it, even from a time that you've typed. In a name, they work on your typing. If you've typed a step's start and not yet moved it there, Ctrl+Z takes back just that. Undo goes back only until you reload, or another tab changes the plan.
- Starting an empty meal, loading the sample or opening a file replaces the meal and its away times. Each asks first, unless that meal has neither dishes nor away times, or is the untouched sample in whatever kitchen. A new name, a new time of dinner or an away time counts as touching it. If another tab changes the plan while the question is open, accepting replaces nothing, and the page says why.
- Escape asks before it throws away what you've typed in a form, and so does Cancel, except in the kitchen's. The browser asks before a reload or a closed tab loses that, or a meal's new name, though a phone may not.
- All of a browser's tabs share one plan. A form asks before it's saved over another tab's change to the same dish or away time, or to the kitchen. A tab that was asleep catches up when it's shown. If it has still missed a change, it refuses your next one, says so, and shows the plan as it is now.

## The code

site/src/rules has the rules and their claims, with no vars or views. plan.stet and rehearsal.stet in site/src hold the state, site/src/views draws it, and site/styles styles it. Each file's tests are beside it.

Among the rules, clashes.stet finds the clashes, oven_plan.stet works the oven, instructions.stet writes the list, and press.stet is the button. safety.stet has the harms that must never happen, and warmth.stet has the oven that they speak of. specs/ says what the dial's claims mean, and proofs/ has the longer lemmas.

The page uses Stet's look, icons, dialogs, menus, toasts, tooltips, shortcuts, extra/undo, and extra/sortable with its dragging. These parts were left:

- extra/data_table, since the instructions are a list in one order that must never be sorted, filtered or paged. The away times aren't a table either, but lanes of the timeline.
- extra/zoomable, which scales a whole picture and pans by dragging. The timeline stretches only its time, and a drag there moves a step.
- widgets/range_slider, since the Celsius marks aren't evenly spaced, so its thumbs' values couldn't be the temperatures.
