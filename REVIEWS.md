# Reviews

The bugs below have since been fixed, and the owner has answered each question. README.md has the rules as they are today.

## 2027-01-09, a second look

**Two bugs were found.** In each, a gesture that isn't meant to paint changes the map, and there's no Undo. Both were seen on the built site, in Chromium with a software GPU and emulated touch. Nothing was tried on a real phone.

### Bugs

The worst is first, and each begins on a fresh page, paused at 11:30 am.

1. **A pinch paints if one finger lands on the map's zoom buttons.**
   - **Input:** On a touch screen of 390 by 844, make every block automatic, and choose Price, which has $2. Land a finger at pixel (230, 220), on the Market. Land a second 0.05 seconds later at (330, 290), on the faint "Zoom out" button in the map's corner. Spread them to (150, 170) and (350, 300), and lift both.
   - **Right answer:** Every block is still automatic. README.md says that a second finger that lands on the map within 0.3 seconds makes a pinch, and that a pinch changes no price, no garden and no block's being automatic.
   - **What it did:** The Market and three other blocks became $2 and stopped being automatic, and the map didn't zoom. With Plant in hand, the same pinch marked 28 spaces as gardens. With the second finger 20 pixels higher, it zoomed and planted nothing.
   - It happens on all three buttons, between two of them, and whichever finger lands first. A second finger that lands 5 pixels under the map, on the tool bar, also leaves the first one painting.
2. **A double click on a dialog's button paints the block behind it.**
   - **Input:** In a window of 1200 by 760, press "Paint all", which paints $2. Press "Put on the map" for "Left alone", and double-click "Put it there", with 0.15 seconds between the clicks.
   - **Right answer:** Every block is free, as after a single click. README.md says that putting a plan on the map leaves exactly that plan there, and both clicks were aimed at the button.
   - **What it did:** The block west of the Market cost $2.
   - Declining does it too. With every block automatic and $2 in hand, a double click on "Cancel" made the block east of the Library $2. One on the help's "Back to the town" painted a block in the top row.

### What else was tried

These showed no bug.

- A slow click, a pen, the middle button, two buttons at once, and the help opened during a drag or a touch. Turning a phone, and shrinking the window, while zoomed in.
- The table while the town runs fast, on the smallest screens, and opened again after the connection failed. Names with commas, right-to-left marks and odd spaces, kept, reloaded and downloaded.
- Storage that's forbidden, or full and then freed, also while another tab deletes and keeps plans. No saved plan was lost, and the page warned of each unsaved one.
- A crash of the browser's GPU process, after which the town carried on. About 800 random clicks, keys and resizes, with no error.
- Five days of skipped hours in a town of gardens. No skip took over 0.7 seconds, and the script's memory stayed under 15 MB.
- The rules alone, on nine plans for three to ten days each, watching every car. None was stuck for good or searched beyond its patience, and every jam had cleared by 6 am.

### For the owner to decide

The four gaps in the review below still stand. These two are new.

1. **A driver can give up without going back for a space that they know of.** Only high prices send them back. In "Left alone", 92 give up over Day 1, and 29 of those knew of a space, though it may have been taken since. Should a driver who is running out of patience go back too?
2. **"Find someone circling" can pick a car that's out of sight.** Zoom in on the southeast corner, and press it. The map dims and the card appears, but the car isn't shown, and nothing says where it is. Should the map move to it?

## 2027-01-09, after the lowest price

**No bug was found.**

### What was tried

All but the last of these were on the built site, in Chromium with a software GPU. Nothing was tried on a real phone.

- The ticket's eight cases, with case 7's plan saved by a build of the old page.
- The lowest price by keys, mouse and finger, while the town runs, at six phone and small window sizes, lowered and raised again at night, and with the target at 50%.
- Eight plans that differ only in their lowest price, with odd names, compared and downloaded. Closing the table early, a double click on Delete, and shortcuts while a dialog is open.
- Two tabs, with one deleting a plan that the other is replacing, with storage full, and with the saved list cut short. No saved plan was overwritten. A tab that still had the old page said that it couldn't save, and dropped no plan's lowest price.
- Pinches on either side of 0.3 seconds, a drag released off the map, a change of tool during a drag, and a town of gardens skipped to Day 3.
- The rules alone, in 24 runs of three days on random plans, half of them changing plan every four hours or so. No space held two cars, nobody overpaid, no price rose or fell against the rules, and the streets never locked.

### For the owner to decide

README.md names each of these gaps. They look deliberate, but could hurt a user. The worst is first, and each begins on a fresh page, paused at 11:30 am.

1. **The map can show a plan with a lowest price, while most of its blocks are free.**
   - Choose Automatic, set the lowest price to $1 and press "Paint all". Three hours later, 22 blocks are still free. In the table, that same plan never charges under $1.
   - It also happens between kept plans. Keep every block automatic as "Auto", and again with a lowest price of $2 as "Two dollars". Reload, put "Two dollars" on the map and skip an hour: the meters take $772, and 106 are priced out. Reload, and do the same with "Auto" put on the map first: 24 blocks are free, the meters take $121, and 4 are priced out. So a group that flips between plans sees almost nothing of the minimum. Putting the plan on again doesn't help, but putting "Left alone" on in between does.
   - Should the Automatic tool, or putting a plan on the map, start such a block at the lowest price?
2. **Work that hasn't been kept is easily lost.** "Paint all" replaces every block's price in one press, and a reload clears the map. Neither asks, and there's no Undo. Should they ask, as "Put on the map" does?
3. **"Gave up looking" counts drivers who never looked.** With gardens everywhere, 2,562 give up over Day 1, and 487 of those were turned back at the edge of town. Should they have a row of their own?
4. **A damaged list hides every kept plan.** With the last 20 characters cut from the saved text, the page warns that it can't be read, and the next plan starts a new list. The old text is set aside in the browser, but the page has no way to get a plan back from it. Is that enough?
