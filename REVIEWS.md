# Reviews

## 2027-01-08, after the plates were added (5b63fd3)

I found two bugs, neither in a proved rule.

### What was tried

All of it was on the built page in Chromium, with real keys and a real pointer for the forms and drags.

- About 700 generated meals, with and without away times and the plates, each before and after a press of **Sort it out for me**. A separate model followed the list minute by minute. It checked each step's time, the oven's heat, hands, burners, shelves, away times, the plates and what goes cold, and never disagreed. A press cleared every clash in all 578 meals that met README.md's sum.
- 150 small meals with no away times. Where a press left trouble, no one drag to any minute of the last 20 hours cured it.
- Odd numbers and long names in the forms, removing and reordering steps, Undo during a drag and behind a form, and two tabs in one form.
- Files that were cut short, empty, doubled or nested, a saved plan that can't be read, and full storage.
- A printout of two pages, a phone's width, and presses on meals of up to 36 dishes and six days.

Touch and other browsers weren't tried.

### Bugs

**1. Removing a step throws away the cook's times for the steps before it.**

- Input: dinner is at 1:00 PM, in the usual kitchen, and every step can wait any time. Pork is Roast (210 min, 325°F, two shelves) at 9:30 AM. Cake is Mix (15, hands), Bake (40, 350°F, one shelf) and Cool (60), at 2:00 PM, 2:15 PM and 2:55 PM the day before. That's all clear. Click Cake, remove Cool, and save.
- Right answer: the cake is still made the day before, with no clash. The cook put it there and hasn't moved it. It does stay on that day if she removes Mix or Bake, or cuts Cool to one minute.
- What it did: Mix went to 12:05 PM and Bake to 12:20 PM on the day, 22 hours later, and there were two clashes with the pork. Nothing said that they had moved. Undo brings them back, until a reload.
- A middle step does it too. Take Pastry (20, hands) and Chill (30) from noon the day before, and Bake (40) at 12:20 PM on the day. Removing Chill moves Pastry to noon on the day.

**2. A step's long name runs out of "To sort out".** This only spoils the look.

- Input: in the sample, rename the turkey's Roast to "Roast breast side up, basting every half hour, until the juices run clear". The form allows that.
- Right answer: the name stays inside the panel, as it does in the list, and the page still fits a phone.
- What it did: in a window 390 pixels wide, the page grew to 544 and scrolled sideways. In one of 1000, the end of the name was hidden under the list.

### For the owner to decide

These follow README.md, or could be what you want. Each was seen.

1. **Should the plates give way to an away time?** Dinner is at 1:00 PM. Beef is Roast (90, 325°F, can't wait), Rest (30, waits 10) and Carve (10, hands, waits 10), and you're out from 12:25 PM to 12:45 PM with the oven not allowed. That's all clear until you tick the plates. A press then takes the beef out at 10:59 AM, so it goes cold and the plates aren't warmed either. Its message doesn't mention the plates, or that unticking them would have cleared it. The last closing note asked this too.
2. **Is the slow press still acceptable when it's this slow?** README.md's example takes 2 seconds, but it grows with the plan. I had 22 dishes over six days, 20 of them three-step bakes that keep, with only the plates in an away time. A press froze the page for 9 to 10 seconds, against under 1 for a like meal with no away times.
3. **Should switching off count as a way to change the heat?** Say that the oven takes 10 minutes to rise by 25°F, and preheats in 15. One dish comes out of 200°F at 11:20 AM, and another goes in at 450°F at 12:40 PM. The page says "No time to change the heat", and that the plan can't be cooked. Yet its own list switches off at 11:20 AM and preheats at 12:25 PM, which README.md's oven can do. The clash errs on the safe side.
4. **Should opening a file ask before it replaces the kitchen?** With the untouched sample, set four shelves and tick the plates, and then open a file. Both settings give way to the file's without a word. Undo brings them back, until a reload.
