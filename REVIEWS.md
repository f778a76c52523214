# Reviews

## 2027-01-09, after the lowest price

**No bug was found.**

### What was tried

All but the last of these were on the built site, in Chromium with a software GPU. Nothing was tried on a real phone.

- The ticket's eight cases, with case 7's plan saved by a build of the old page.
- The lowest price by keys, mouse and finger, while the town runs, at six phone and small window sizes, lowered and raised again at night, and with the target at 50%.
- Eight plans that differ only in their lowest price, with odd names, compared and downloaded. Closing the table early, a double click on Delete, and shortcuts while a dialog is open.
- Two tabs, with one deleting a plan that the other is replacing, with storage full, and with the saved list cut short. No saved plan was overwritten. A tab that still had the old page said that it couldn't save, and dropped no plan's lowest price.
- Pinches on either side of 0.3 seconds, a drag released off the map, a change of tool during a drag, and a town of gardens skipped to Day 3.
- The rules alone, in 24 runs of three days on random plans, half of them changing plan every four hours or so. No space held two cars, nobody overpaid, no price rose or fell against the rules, and the streets never locked.

### For the owner to decide

README.md names each of these gaps. They look deliberate, but could hurt a user. The worst is first, and each begins on a fresh page, paused at 11:30 am.

1. **The map can show a plan with a lowest price, while most of its blocks are free.**
   - Choose Automatic, set the lowest price to $1 and press "Paint all". Three hours later, 22 blocks are still free. In the table, that same plan never charges under $1.
   - It also happens between kept plans. Keep every block automatic as "Auto", and again with a lowest price of $2 as "Two dollars". Reload, put "Two dollars" on the map and skip an hour: the meters take $772, and 106 are priced out. Reload, and do the same with "Auto" put on the map first: 24 blocks are free, the meters take $121, and 4 are priced out. So a group that flips between plans sees almost nothing of the minimum. Putting the plan on again doesn't help, but putting "Left alone" on in between does.
   - Should the Automatic tool, or putting a plan on the map, start such a block at the lowest price?
2. **Work that hasn't been kept is easily lost.** "Paint all" replaces every block's price in one press, and a reload clears the map. Neither asks, and there's no Undo. Should they ask, as "Put on the map" does?
3. **"Gave up looking" counts drivers who never looked.** With gardens everywhere, 2,562 give up over Day 1, and 487 of those were turned back at the edge of town. Should they have a row of their own?
4. **A damaged list hides every kept plan.** With the last 20 characters cut from the saved text, the page warns that it can't be read, and the next plan starts a new list. The old text is set aside in the browser, but the page has no way to get a plan back from it. Is that enough?
