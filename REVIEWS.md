# Reviews

## 2027-01-08, after the plates were added (5b63fd3)

I found two bugs, neither in a proved rule.

### What was tried

All of it was on the built page in Chromium, with real keys and a real pointer for the forms and drags.

- About 700 generated meals, with and without away times and the plates, each before and after a press of **Sort it out for me**. A separate model followed the list minute by minute. It checked each step's time, the oven's heat, hands, burners, shelves, away times, the plates and what goes cold, and never disagreed. A press cleared every clash in all 578 meals that met README.md's sum.
- 150 small meals with no away times. Where a press left trouble, no one drag to any minute of the last 20 hours cured it.
- Odd numbers and long names in the forms, removing and reordering steps, Undo during a drag and behind a form, and two tabs in one form.
- Files that were cut short, empty, doubled or nested, a saved plan that can't be read, and full storage.
- A printout of two pages, a phone's width, and presses on meals of up to 36 dishes and six days.

Touch and other browsers weren't tried.

### Bugs

**1. Removing a step throws away the cook's times for the steps before it.**

- Input: dinner is at 1:00 PM, in the usual kitchen, and every step can wait any time. Pork is Roast (210 min, 325°F, two shelves) at 9:30 AM. Cake is Mix (15, hands), Bake (40, 350°F, one shelf) and Cool (60), at 2:00 PM, 2:15 PM and 2:55 PM the day before. That's all clear. Click Cake, remove Cool, and save.
- Right answer: the cake is still made the day before, with no clash. The cook put it there and hasn't moved it. It does stay on that day if she removes Mix or Bake, or cuts Cool to one minute.
- What it did: Mix went to 12:05 PM and Bake to 12:20 PM on the day, 22 hours later, and there were two clashes with the pork. Nothing said that they had moved. Undo brings them back, until a reload.
- A middle step does it too. Take Pastry (20, hands) and Chill (30) from noon the day before, and Bake (40) at 12:20 PM on the day. Removing Chill moves Pastry to noon on the day.

**2. A step's long name runs out of "To sort out".** This only spoils the look.

- Input: in the sample, rename the turkey's Roast to "Roast breast side up, basting every half hour, until the juices run clear". The form allows that.
- Right answer: the name stays inside the panel, as it does in the list, and the page still fits a phone.
- What it did: in a window 390 pixels wide, the page grew to 544 and scrolled sideways. In one of 1000, the end of the name was hidden under the list.

### For the owner to decide

These follow README.md, or could be what you want. Each was seen.

1. **Should the plates give way to an away time?** Dinner is at 1:00 PM. Beef is Roast (90, 325°F, can't wait), Rest (30, waits 10) and Carve (10, hands, waits 10), and you're out from 12:25 PM to 12:45 PM with the oven not allowed. That's all clear until you tick the plates. A press then takes the beef out at 10:59 AM, so it goes cold and the plates aren't warmed either. Its message doesn't mention the plates, or that unticking them would have cleared it. The last closing note asked this too.
2. **Is the slow press still acceptable when it's this slow?** README.md's example takes 2 seconds, but it grows with the plan. I had 22 dishes over six days, 20 of them three-step bakes that keep, with only the plates in an away time. A press froze the page for 9 to 10 seconds, against under 1 for a like meal with no away times.
3. **Should switching off count as a way to change the heat?** Say that the oven takes 10 minutes to rise by 25°F, and preheats in 15. One dish comes out of 200°F at 11:20 AM, and another goes in at 450°F at 12:40 PM. The page says "No time to change the heat", and that the plan can't be cooked. Yet its own list switches off at 11:20 AM and preheats at 12:25 PM, which README.md's oven can do. The clash errs on the safe side.
4. **Should opening a file ask before it replaces the kitchen?** With the untouched sample, set four shelves and tick the plates, and then open a file. Both settings give way to the file's without a word. Undo brings them back, until a reload.

## 2027-01-08, a second look at the same code (8bd5df1)

I found two more bugs, neither in a proved rule. The two above are still open.

### What was tried

All of it was on the built page in Chromium, where the first review hadn't looked.

- Touch, as Chromium emulates it: taps, swipes, resting on a step, a second finger and an interrupted drag. Also double clicks and double taps on dishes' names, at seven sizes of window.
- Typing the time of dinner and a step's time, Ctrl+Z from those fields and after a button has gone, and adding and lengthening the steps of a dish that's made ahead.
- 500 random drags, keys, zooms and Undos, with keys pressed during drags. The list, the timeline and the saved plan always agreed.
- About 1,000 generated meals, with a press for each that had trouble. Some had dishes of up to five heats, ovens that take 1 to 60 minutes for 25°F, and dinner at midnight. Others had a turkey that thaws for days, around sleep and work. The list kept every step, the message named the trouble that was left, and the slowest press took about 2 seconds. No clash was left in the turkey meals, or in any that had no away times and fitted a week.
- Blocked storage, a restart of the browser, files with odd text or Windows line ends, nine locales, dark mode and its printout, and high contrast.

A real phone and other browsers still haven't been tried.

### Bugs

**1. Lengthening a step throws away all of a dish's times, if the dish begins near the start of the week.**

- Input: dinner is at 1:00 PM, in the usual kitchen, and every step can wait any time. Turkey is Thaw (5760 min) at 1:00 PM 7 days before, Brine (720) at 5:00 PM the day before, and Roast (180, 325°F) at 10:00 AM. Click Turkey, change Roast to 190 minutes, and save.
- Right answer: Roast starts at 9:50 AM, and the other two stay where the cook put them, since there are five hours free before Roast. If the page can't keep her times, it should say so.
- What it did: Thaw went to 9:50 PM 5 days before, nearly 57 hours later, and Brine to 9:50 PM the day before. Nothing said that they had moved. Undo brings them back, until a reload. Unlike the first review's bug 1, no step is removed.

**2. Ctrl+Z after typing a time doesn't undo it, and takes back the meal's name instead.**

- Input: in the sample, type "Xmas" over the meal's name and press Enter. Click the pie's "Roll and fill", type 1:00 PM as its start, and press Enter. Press Ctrl+Z once, and then click the page's background.
- Right answer: the step goes back to 2:00 PM, and the meal is still Xmas. README.md says that Ctrl+Z undoes a change, and the move was the last one.
- What it did: the step stayed at 1:00 PM. The name went back to "Holiday dinner", and the click saved that. The Undo button brings the name back, until a reload.
- Typing a new time of dinner does the same. If no name has been typed, Ctrl+Z after the typed move does nothing.

### For the owner to decide

These follow README.md, or could be what you want. Each was seen. Dinner is at 1:00 PM.

1. **Should a backward range be refused?** A new oven step offers "From 350°F, up to 375°F". Set From to 450°F, leave the other, and save. The page swaps them without a word, to 375–450°F, and the list preheats to 400°F for a dish that the cook wanted at 450°F or more.
2. **Should the page warn of an away time that begins after dinner?** Add Asleep, from 11:00 PM to 7:30 AM, and leave the day as the form offers it, "on the day". That's the night after dinner, so a turkey that goes in at 6:00 AM gets "No clashes". The only hint is "outside the hours shown" in its lane.
3. **How long may the oven stay on empty?** README.md says that it goes off through a long gap, but "long" grows with the cooling time. With 15 minutes to cool by 25°F, bake a pie from 8:00 AM to 8:45 AM and buns at 11:55 AM, both at 425°F. The list leaves the oven on and empty for over three hours. Church from 9:00 AM to 11:00 AM, with the oven not allowed, then clashes, although switching off would do.
4. **Should a change to a dish move its earlier steps when there's room?** Take the first review's cake, made from 2:00 PM the day before, and be at work until 2:00 PM that day. Add a last step, Ice (10 min). It goes just before dinner, yet the other three all move 10 minutes earlier, and the plan now clashes with work.
5. **Should two away times that touch count as one?** One can't last a whole day, so a trip has to be split, say from 9:00 AM the day before until midnight, and from midnight until 11:00 AM. A press then had the cook take a ham out of the fridge at midnight, in the middle of the trip, with "No clashes". That follows your rule about the minutes of leaving and returning.
6. **Should the timeline follow a drag?** On a phone, drag the sample's carrots left onto the dishes' names. The timeline doesn't scroll, either then or on the drop, so the step lands out of sight. A mouse does the same in a long plan. Your earlier ticket asked for scrolling only after keys, buttons and typed times.
7. **Is one turn of the dial better than two?** One dish is at 325°F until 11:00 AM, a second at 350–450°F from 11:30 AM, and a third joins it at 425–450°F from 12:30 PM. The list turns up to 350°F and later to 425°F, where one turn would suit them all. README.md says that the dial isn't turned without need.
8. **Should the page open from a file?** The brief says "with no server". Opening the released index.html directly shows only "This page doesn't run from a file. Put it on a web server." Any host of plain files will do, but README.md doesn't say that one is needed.
