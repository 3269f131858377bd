# Reviews

## 2027-01-08, at 91dd156

I read the code and its claims, and drove the built page in Chromium with real key presses, clicks and pastes. Each input below starts afresh on the first island.

### Bugs, worst first

**1. Typing a choice into a cell saves a different choice.**
- Input: click Sigurd Mainland's *Listed as* (the first row), type `Crew` a key at a time, and press Enter.
- Right answer: Crew. README.md says "Correct a cell by typing in it", and the residence rules go by this column.
- What it did: saved **Relative**, with no message. `Patient` saves Partner, and `Child` leaves him Head. In his Enumerator, seven of the nine other names go wrong: `Ada Moar` saves Dina Rosie, `Ben Learmonth` Effie Gunn, `Effie Gunn` Finn Towrie, `Dina Rosie` and `Finn Towrie` Isa Kelday, and `Gail Norquoy` and `Hal Bews` Ada Moar.
- Typing slowly makes no difference. Pressing Enter before typing gave the right value, and so did the three districts that I typed.

**2. After a click on *Settle clear pairs*, one Ctrl+Z undoes two steps.**
- Input: type 5 in Sigurd Mainland's Nights and press Enter. Click *Settle 76 clear pairs*. Press Ctrl+Z once.
- Right answer: the 76 verdicts are taken back, and his Nights stays 5. README.md says that Ctrl+Z does what the Undo button does, and the button does just that.
- What it did: took back the verdicts **and the correction**, so Nights is 7 again, with no message. The earlier row may be far out of view, and her next change disables Redo, so that work is then lost.
- It also happens after a click on *Send back* or *Settle answered pairs*. Other shortcuts act twice after that click too: Alt+N skips a pair, Alt+G goes from District to Enumerator, and Alt+C folds nothing. They're right again after Alt+T. Clicking Undo until it's disabled makes Ctrl+Shift+Z redo two steps.

**3. A click that ends a District edit lands on another person.**
- Input: grouped by district, click Sigurd Mainland's District and type `S`. Without pressing Enter, click the Nights of Kasia Mouat of 4 Peat Road. Type `3`, and press Enter.
- Right answer: Kasia's Nights is 3, since hers is the cell that was clicked.
- What it did: the six Mainlands left for Sandgarth, the cursor landed six rows below Kasia, and **Agnes Halcrow's** Nights became 3.

**4. Alt with a letter that isn't a shortcut overwrites the cell.**
- Input: click Sigurd Mainland's Name, press Alt+Z (a slip for Alt+X), and click another row.
- Right answer: nothing changes. She typed no text, and every one of the page's Alt keys is a command.
- What it did: saved his name as **z**. Alt+D, the browser's key for its address bar, saves `d`. Alt+K in his District moves all six Mainlands to Kirkton.

### For the owner to decide

These look deliberate, or README.md names them. I saw each, and each could hurt a user.

- ***Edit rows* never brings a household along,** though the ticket asks it to. Search "Callum Tait" and set District to Sandgarth: it's refused. This is README.md's open question.
- **A paste can overrule one of its own lines.** Paste Westing and Sandgarth over Daniel and Ivor Nicolson, who are both in Westing. It isn't refused, and Daniel goes to Sandgarth as one who "came along".
- **A correction can remove a doubt without a word.** Give Rognvald Mainland of 1 Peat Road his double's household, 31 Cliff Road. His two rows have the same name and birthday, yet both become Resident and count, and "could fall by" drops from 110 to 109. His pair also goes if it's sent back and his birthday is then deleted.
- **Saved work can be lost.** I gave five verdicts two seconds apart, and killed the browser five seconds later: three were left. Of two verdicts given in two tabs at the same instant, one was lost with no message. A save that's cut short is warned of, but can't be restored. Nor can work that new returns have replaced, once the page is reloaded.
- **Call sheets can't be had again** after *Send them out*. The dialog does say to download them first.
- **"Could fall by" can be too large.** One row that's paired with three others, who were all ruled different people, adds 2 to it where only 1 is possible.

### Tried, and found sound

- About 1,200 random steps of verdicts, pairing by hand, pastes, searches and groupings, with an undo and a redo after each change. The population matched the save, no changed district left a housemate behind, and the headings added up at the end. Undo went wrong only as in bug 2.
- 400 other islands, through the rules alone: with the margins typed in and every row visited, settling gives a perfect count on each.
- Blank, odd and out-of-range text in the cells, Delete in every column, and pastes with quotes, formulas, blank lines or too many columns.
- A selected block after its rows regroup, an open cell that's scrolled out of view, full storage, undoing new returns, both downloads, and the walking order of odd addresses.
- One birthday down the whole column, and then a plan and 24,432 verdicts. No step took over 6 seconds.

I didn't try another browser, a touch screen, or a save from an older version.

## 2027-01-08, a second review, at 5f62581

The code is as it was for the review above, so its four bugs stand, and I've numbered on from them. I read the code, and drove the built page in Chromium where that review hadn't been. Each input starts afresh on the first island.

### Bugs, worst first

**5. When a correction takes its row out of the filter, Tab goes on in another person's row.**
- Input: search "Peat Road". Click Rory Mainland's Household (the second row), type `1 Kirk Wynd`, and press Tab. Type `K` for his District, and press Enter.
- Right answer: Rory is at 1 Kirk Wynd in Kirkton, and nobody else changes, as happens with no search. Tab goes to the next cell of the same form, even when its row is regrouped. At the least, what she types for Rory mustn't change someone else.
- What it did: Rory left the table with no message, and the `K` went to **Finlay's** District. So the five Mainlands who still live at 1 Peat Road moved to Kirkton, and Rory, now out of sight, stayed in Fellside. It said only "4 rows came along".
- In other columns there's no message at all. Search "Mainland", type `Sigurd Manson` in Sigurd's Name, press Tab and Right, type `1986-01-18`, and press Enter: **Rory's** birthday changes. Or click Fellside on the map, type `K` in Martha Heddle's District, and then Tab, `L` and Enter: **Edward Tulloch** becomes a Lodger.

**6. Under a filter, Enter skips a row after a household has moved out.**
- Input: click Fellside on the map. Click Sigurd Mainland's District, type `K`, and press Enter. Type `K` and press Enter again, for the next house.
- Right answer: the six Mainlands move, and then Martha Heddle of 2 Peat Road, who's the next row that's left. Enter goes down the column a row at a time.
- What it did: the cursor passed over Martha. The second `K` moved **the three rows of 3 Peat Road**, and she stayed in Fellside.

### For the owner to decide

I saw each of these. They could be meant, but could hurt a user.

- **No search or filter picks out one household.** "1 Peat Road" matches 72 rows in all 24 houses of that street, and with quotes round it, none. *Edit rows* then gives all 72 the new enumerator. Its dialog does say 72.
- **A birthday with slashes is read by the browser's language.** `04/08/2007` is saved as 8 April in American English and as 4 August in British, with no warning. The page itself writes "18 October 2026".
- **Down doesn't leave a cell that's being typed in,** though the help says that the arrows move. In Sigurd Mainland's District, `K`, Down and a click elsewhere send his household to Lanthorn. In his Name, `Al`, Down, `Bo` and Enter save "AlBo".
- ***Count new returns* doesn't ask first,** as *Start on new returns* does. One click in *Check my count* replaces a perfect count. Undo brings it back, but Undo is cleared by a reload.
- **An older save splits three forms differently,** as README.md says. Count Eilidh Umphray at 8 Mill Burn over Fulmar Hall, and then at 9 Shore Street. Reopening that leaves the hall's row a visitor of 9 Shore Street, where a new save gives it back to 8 Mill Burn. The message does say so.

### Tried, and found sound

- 4,350 random keys, clicks, scrolls and resizes, with dialogs and the clipboard among them. Nothing threw an error, and after each run of 150 the figures matched the save and outlasted a reload.
- Whether a card's button moves from under a second click, for 45 pairs on a desk and a phone. A double click on the buttons that close the plan, *Edit rows* and the help, at seven window sizes.
- Fourteen of the palette's commands, and where each leaves the focus. Next and Previous keep their row in view, in four groupings at three sizes.
- Typing at 50 keys a second, typing with the processor slowed, AltGr, Caps Lock, and the keys of French, German and Russian layouts.
- Twenty ways to write a date. Copying and pasting blank cells, whole rows, and notes that start with a quote or a sign. Pasting values that aren't among a column's choices.
- Sorting both ways by Name, Born and Nights, checked in the download. Storage that's blocked, which is warned of. Settling a pair and opening a cell by touch.

Touch and the keyboard layouts were emulated, and I made the older saves by taking the newer fields out of a save. I didn't try another browser, an input method or a screen reader.
