# Reviews

## 2027-01-08, at 91dd156

I read the code and its claims, and drove the built page in Chromium with real key presses, clicks and pastes. Each input below starts afresh on the first island.

### Bugs, worst first

**1. Typing a choice into a cell saves a different choice.**
- Input: click Sigurd Mainland's *Listed as* (the first row), type `Crew` a key at a time, and press Enter.
- Right answer: Crew. README.md says "Correct a cell by typing in it", and the residence rules go by this column.
- What it did: saved **Relative**, with no message. `Patient` saves Partner, and `Child` leaves him Head. In his Enumerator, seven of the nine other names go wrong: `Ada Moar` saves Dina Rosie, `Ben Learmonth` Effie Gunn, `Effie Gunn` Finn Towrie, `Dina Rosie` and `Finn Towrie` Isa Kelday, and `Gail Norquoy` and `Hal Bews` Ada Moar.
- Typing slowly makes no difference. Pressing Enter before typing gave the right value, and so did the three districts that I typed.

**2. After a click on *Settle clear pairs*, one Ctrl+Z undoes two steps.**
- Input: type 5 in Sigurd Mainland's Nights and press Enter. Click *Settle 76 clear pairs*. Press Ctrl+Z once.
- Right answer: the 76 verdicts are taken back, and his Nights stays 5. README.md says that Ctrl+Z does what the Undo button does, and the button does just that.
- What it did: took back the verdicts **and the correction**, so Nights is 7 again, with no message. The earlier row may be far out of view, and her next change disables Redo, so that work is then lost.
- It also happens after a click on *Send back* or *Settle answered pairs*. Other shortcuts act twice after that click too: Alt+N skips a pair, Alt+G goes from District to Enumerator, and Alt+C folds nothing. They're right again after Alt+T. Clicking Undo until it's disabled makes Ctrl+Shift+Z redo two steps.

**3. A click that ends a District edit lands on another person.**
- Input: grouped by district, click Sigurd Mainland's District and type `S`. Without pressing Enter, click the Nights of Kasia Mouat of 4 Peat Road. Type `3`, and press Enter.
- Right answer: Kasia's Nights is 3, since hers is the cell that was clicked.
- What it did: the six Mainlands left for Sandgarth, the cursor landed six rows below Kasia, and **Agnes Halcrow's** Nights became 3.

**4. Alt with a letter that isn't a shortcut overwrites the cell.**
- Input: click Sigurd Mainland's Name, press Alt+Z (a slip for Alt+X), and click another row.
- Right answer: nothing changes. She typed no text, and every one of the page's Alt keys is a command.
- What it did: saved his name as **z**. Alt+D, the browser's key for its address bar, saves `d`. Alt+K in his District moves all six Mainlands to Kirkton.

### For the owner to decide

These look deliberate, or README.md names them. I saw each, and each could hurt a user.

- ***Edit rows* never brings a household along,** though the ticket asks it to. Search "Callum Tait" and set District to Sandgarth: it's refused. This is README.md's open question.
- **A paste can overrule one of its own lines.** Paste Westing and Sandgarth over Daniel and Ivor Nicolson, who are both in Westing. It isn't refused, and Daniel goes to Sandgarth as one who "came along".
- **A correction can remove a doubt without a word.** Give Rognvald Mainland of 1 Peat Road his double's household, 31 Cliff Road. His two rows have the same name and birthday, yet both become Resident and count, and "could fall by" drops from 110 to 109. His pair also goes if it's sent back and his birthday is then deleted.
- **Saved work can be lost.** I gave five verdicts two seconds apart, and killed the browser five seconds later: three were left. Of two verdicts given in two tabs at the same instant, one was lost with no message. A save that's cut short is warned of, but can't be restored. Nor can work that new returns have replaced, once the page is reloaded.
- **Call sheets can't be had again** after *Send them out*. The dialog does say to download them first.
- **"Could fall by" can be too large.** One row that's paired with three others, who were all ruled different people, adds 2 to it where only 1 is possible.

### Tried, and found sound

- About 1,200 random steps of verdicts, pairing by hand, pastes, searches and groupings, with an undo and a redo after each change. The population matched the save, no changed district left a housemate behind, and the headings added up at the end. Undo went wrong only as in bug 2.
- 400 other islands, through the rules alone: with the margins typed in and every row visited, settling gives a perfect count on each.
- Blank, odd and out-of-range text in the cells, Delete in every column, and pastes with quotes, formulas, blank lines or too many columns.
- A selected block after its rows regroup, an open cell that's scrolled out of view, full storage, undoing new returns, both downloads, and the walking order of odd addresses.
- One birthday down the whole column, and then a plan and 24,432 verdicts. No step took over 6 seconds.

I didn't try another browser, a touch screen, or a save from an older version.
