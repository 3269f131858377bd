# Two Beds

The census of Orrasay, a made-up island, has come back with 2,942 rows. About a hundred of them are people who were listed twice, such as students, deckhands and children with two homes. You're the supervisor, and this page helps you to make each person count once.

It's a web page with no server, written in Stet. Stet's pages are experimental, and this one has only been tried in Chromium. To start it, run the first of these commands, and open the address that it prints.

    stet run --watch    # serves the page
    stet test           # runs the tests, in about ten minutes
    stet release        # writes the site to site/dist

## How to count the island

The table has a row for each form. Two rows that may be one person are a *pair*, and the *card* beside the table shows one pair, with its differences marked. Your *verdict* either picks the row where the person counts, or calls them two people. The row that isn't picked stays, faded, as a *visitor*.

On your first visit, the population is 2,942. There are 113 undecided pairs, so it could fall by 110.

1. Click *Settle 76 clear pairs*, which settles those that the forms alone decide. The population is now 2,866, and 37 pairs are left.
2. Click *Plan visits*. It says that 29 pairs need a visit, and plans 24 doors. Click *Download* for the enumerators' call sheets, and then *Send them out*, which marks 29 rows as Sent back.
3. Click *Settle 30 answered pairs*, which gives 29 verdicts from what was said at the doors. The population is 2,847, and 7 pairs are left.
4. One of those has become clear, so click *Settle 1 clear pair*. The population is 2,846.
5. Alice Marwick and Inga Louttit are each on three forms, so follow the card's advice for them. Click *Counts at B*, *Next pair*, *Counts at B*, *Next pair*, *Counts at A*, *Next pair* and *Counts at A*. The population is 2,842, and no pair is left.
6. Click *Check my count*, which compares your count with who really lives there. It says "Not quite there", since the survey found 2,838. Four doubles are hidden, because a form's birthday was written in its margin.
7. Click *Back to the table*, and search for "margin". For each of these people, click the Born cell, type the date and press Enter: Freya Manson 2007-04-08, Fiona Spence 2007-06-26, Yusuf Sinclair 2005-03-24 and Sofia Cheyne 2006-07-02.
8. Click *Show all*, *Settle 4 clear pairs* and *Check my count*. The population is 2,838, and it says "Everyone counts, once".

You can also work a pair at a time. Alt+A and Alt+B pick a row, Alt+X calls them two people, Alt+R sends someone back to ask, and Alt+N goes on. Alt+W pairs two rows by hand. F1 shows the residence rules and all the keys, and Ctrl+K finds any command.

To see where the doubt lies, look at the map, or group the table by district, household or enumerator. Each heading has the people listed, the people counted, and how far that could still fall. Grouping by *Likely doubles* pulls the pairs together. You can sort, search and filter too, and *Edit rows* changes a column in every row that matches.

## Rules and limits

Here, "the filter" includes the search.

### What must always hold

- However the table is grouped, the subtotals add up to the same population.
- Rows that are confirmed as one person count exactly once between them.
- A bulk edit touches only rows that match the filter, and one Undo restores them all. *Edit rows* is a bulk edit, and so is a paste that changes several rows.
- A refused change changes nothing, adds no step to undo, and says why.
- What you type after Tab or a click reaches the person whom you were correcting or clicked, or else nobody.
- A call sheet never shows the other row of a pair.

### Pairs and verdicts

- The verdicts and *Send back* act on both of the card's rows, whatever the filter.
- Someone on three or more forms is settled a pair at a time. A row that becomes a visitor takes its own visitors along, and gets them back if you reopen that pair or call it two people. An older save doesn't say which rows went along, so there only the card's row is freed.
- When *Reopen* or *Two people* splits someone who was confirmed on that many, the page doesn't ask first. A message always says where each of the two now counts, and where they're a visitor. It stays until it's dismissed, stops being true, or is replaced by the next one.
- A pair that the matcher doesn't suggest is *kept* once you send it back or reopen it, in the same step to undo. Just looking at two rows keeps nothing. A kept pair is saved, no correction removes it, and it follows a person whose row becomes a visitor. New returns have none.
- A suggested pair isn't kept, so it goes if you correct its clues away. Giving a row its double's household removes it too, with no message.
- *Settle clear pairs* takes the undecided pairs that the forms alone decide, if both rows match the filter. It leaves a pair that shares a row with another undecided one, or whose forms a second visit has contradicted.

### Finding doubles

- The matcher never suggests two rows of one household, or a row with no birthday.
- It misses no likely pair for a row whose birthday is the same as, or a slip from, those of at most 100 other rows. A slip is a swapped day and month, or a year out. Two rows beyond that limit are compared only if they're within twelve of each other, in order of birthday and name.
- While any comparison is skipped, the card warns that doubles may be hidden, and names the commonest crowded date. That's also the hint in *Check my count*, unless the count is perfect.

### Second visits

- A visit to either door changes the card's advice, and the card quotes only the doors that were visited. *Send back* works until both have been, and after that for a pair that isn't on the list yet.
- A plan is for the undecided pairs whose card says "Worth a second visit". Asking about either row answers a pair. Only rows that match the filter are asked about, so a pair with no such row is left out. Every other is answered, or is listed as left over because each enumerator who could answer it is full.
- A door is one household under one enumerator. Nobody gets more doors than your limit, which is from 1 to 99, and is 5 when the page opens. No door is listed twice, or without a pair to answer.
- Among enumerators with room, the plan keeps taking the door that answers the most pairs not yet answered. Ties go to the enumerator with the fewest doors, then to the first by name, and then by walking order.
- Walking order is by street, A to Z whatever the case or accents, and then by house number. That's the household's first word, if it starts with a digit, so 12a comes between 12 and 13. A household with no number is its own street.
- An entry on a sheet has one row's name and birthday, and each different reason for asking. The list of pairs left over has both addresses, so it's on no sheet and not in the CSV download.
- *Send them out* changes only the planned rows' Visit, keeps no pair, and closes the plan. The sheets aren't saved, so download them first.
- An *answered* pair is undecided, has a row that's Sent back, and has both rows in the filter as you click. *Settle answered pairs* gives the earliest in the returns its card's advice, and looks again until none is left. So it can give more or fewer verdicts than its button said. It never joins people whom you ruled different, or parts rows that you confirmed.

### Figures, search and the map

- Both rows of an undecided pair count, so settling it can only lower a figure.
- "Could fall by" doesn't add up across groups, because a pair that spans two could lower either, but not both. It's only an upper bound where four or more rows are linked, and two of them were ruled different.
- Under a filter, the headings cover the matching rows, and the bottom line says how many count elsewhere.
- A search matches each word anywhere in a row, so "1 Peat Road" matches 72 rows, and not one household.
- The map pins the card's two rows at their households, or nearby in the same district if they'd cover a label or each other.

### Households

- When a row's District changes, every row with exactly the same Household comes along, visitors too. Nothing else in them changes, and no verdict does. A message says how many came. Giving a row the district that it has moves nobody.
- Typing or pasting in one row brings its household whatever the filter. A bulk edit is refused if a hidden row would have to come along, so first filter for whole households, as a search for a street does.
- A paste goes by the households as it leaves them, and is refused if it would change rows of one to two different districts. Both refusals name the household.
- A household can be split by changing only a row's Household, or in an older save. It stays so until one of its rows changes district.

### Typing and the cursor

- You correct a cell by typing in it, or paste over a block. Down doesn't leave an open cell.
- A date with slashes is read by the browser's language, so `04/08/2007` is 8 April in American English and 4 August in British.
- In Sex, District, Listed as, On the night, Enumerator and Visit, typing saves the first choice that starts with all that you've typed, whatever the case and however slowly. Other text is refused, and the choices are named. Backspace takes back a letter, and picking from the list starts the typing afresh. While the list is dropped down, the keys are the browser's.
- After Tab or a click, the cursor follows its row wherever the correction moves it, and opens a folded group to do so. Enter goes to the next row, or to the nearest that's left if that one has gone.
- If the correction takes that row out of the filter, no row is picked, and a message names the person. No row is picked either if you end a correction by leaving the table, and its row is then filtered out or folded away.
- While no row is picked, typing, Enter, Delete and a paste change nothing, and Tab stays in the table. A click, Up, Down, Page Up, Page Down, Ctrl+Home, Ctrl+End, or the next or previous pair picks a row. Left, Right, Undo and a change of filter don't.
- When a paste, Delete, a verdict or Undo takes the cursor's row away, the cursor goes to the row in its place.
- One press of a shortcut acts once, whatever was clicked last. Alt with a key that isn't a shortcut changes nothing. A character that's typed with AltGr starts an edit. Windows treats Ctrl+Alt alike, so that does too, except with a plain letter, digit or space.

### Undo and saving

- Each change is one step to undo, however many rows it reaches. Undo goes back 100 steps, and is cleared by a reload or by a change in another tab.
- Ctrl+Z and Ctrl+Shift+Z do what the Undo and Redo buttons do, even in the search box, and never change the filter. In an open cell or a dialog, they reach only the text that you've typed there.
- *Count new returns* replaces your work without asking first.
- Work is saved only in the browser's ordinary storage. A killed browser can lose the last minute's work, and the download can't be read back in.
- A tab that has missed another's work catches up, and asks you to repeat your change. Two saves within a few milliseconds can still lose one.
- You're warned if the save can't be read. It's set aside under `census.unread`, which the page can't restore.

## What's proved, and what's only tested

The proofs are in site/src/rules and site/src/island. Each starts once the page has turned your keys and clicks into a change, and says what that change does if it finishes. That a row exists is checked as the page runs, and a save is checked as it's loaded.

The brief's three rules come first.

| What's proved | What's only tested |
|-|-|
| However rows are grouped, the groups' counts add up to the count of them all (tally.stet). | Tests add up the drawn headings of every grouping, on the whole island. |
| Rows that are confirmed as one person count exactly once between them (people.stet). | Tests check that the page passes on the card's pair. |
| Given the rows that match the filter, *Edit rows* or a paste over several of them changes no other row, and no verdict. Unless it's refused, *Edit rows* sets just its column in each of them. One undo restores the whole census (desk.stet, changes.stet). | filters.tests compares the rows that the page passes on with a plain filter's, for every value of every filter and 36 mixes. Pastes are tried under a few filters. |
| Picking a row makes all the rows of both people count there. Any other verdict moves only the pair's visitor, and the rows that came with it. Verdicts about other people stand, and repeating one changes nothing. Changing or reopening a verdict that you've just given to an undecided pair leaves no trace in who is who (people.stet). | With other verdicts in between, which rows go back is compared with a plain model on five rows. |
| A split is reported just when a verdict parts someone on three or more forms, with where each of their rows now counts (split.stet). | Its wording and its display are tested. |
| Verdicts take effect in order, and change no form. *Send back* changes only its two rows' Visit, and no verdict. Each can be undone, as can a correction, and Redo reverses an undo (desk.stet). | Going back 100 steps is tested. |
| An undecided pair that's sent back, or a pair that's reopened, is then listed as undecided. It's kept if it wasn't suggested. No correction removes a kept pair, and it's listed once whenever it has no verdict (desk.stet, review.stet). | Saving it, and which pairs the page passes on as suggested, are tested. |
| A correction or a paste that isn't refused puts its values in its cells, and changes nothing else but the District of those who come along (desk.stet, forms.stet). | Tidying the spaces in a name or household, and merging with another tab's change, are tested. |
| A change of district leaves the whole household in that district, moves nobody else, and counts those who came. Households cause only the two refusals above, and those leave the census, Undo and Redo as they were (households.stet, desk.stet). | The messages, other refusals, and that a refusal saves nothing, are tested. |
| The matcher suggests only likely pairs. It misses one only if both birthdays are crowded, and then it reports a crowded date (matching.stet). | The clues, which dates are alike, and showing the warning, are tested. |
| *Settle clear pairs* picks only undecided pairs with both rows in the filter. Each gets the verdict that its forms and its card point to, and none overrules another (residence.stet, desk.stet). | That it picks any, and the residence rules themselves, are tested. |
| A plan answers each pair that it's for, or leaves it over only if all who could answer are full. It keeps to the limit, repeats no door, and gives each door pairs of its own. It asks about, and sends out, just their matching rows at that door (visits.stet). | The choice and order of doors are compared with a plain model. Reading the limit, and making the edit, are tested. |
| Each door on a call sheet has the names and birthdays of just the rows that are planned there (call_sheets.stet). | That no door is missing, the reasons and the CSV are tested. |
| *Settle answered pairs* leaves no answered pair, overrules no verdict, and changes no form. It keeps no pair, nobody starts or stops counting at a hidden row, and one undo takes it back (answers.stet, desk.stet). | Its order, its verdicts and their number are compared with a plain model. |
| However the undecided pairs are settled, a group's count doesn't rise, or fall by more than its "could fall by" (tally.stet, review.stet). | That the figure is no larger than it need be is compared with every way to settle small cases. |
| The table is given every form in order, and a row is a visitor just when it isn't counted (rows.stet, review.stet). | Tests read back the figures of a nine-row island that was worked out by hand. |
| The choice that's found is the first that starts with the text, if any does (choices.stet). | Ignoring case, gathering the keys, and saving or refusing the answer, are tested. |
| The map's two pins always get a place, without a crash, clear of each other and of the room for every label. Each stays at its household if that's clear (geography.stet). | That a pin stays in its district, and that the labels fit their room, are tested. |

No proof covers state/ or views/. So the keys, the clicks, the cursor, saving and all that's drawn are only tested, and AltGr is only emulated. The marks on differences, *Check my count* and the example above are only tested too.

## The code

In site/src, rules/ has plain functions and their claims, island/ makes up the returns and the map, state/ has the page's vars, and views/ draws them. A key starts in state/keyboard.stet and a click in state/mouse.stet, and state/cursor.stet says where the cursor lands. Every change to the census goes through state/work.stet.

The tests of one file lie beside it, and those that span several are in site/src, named for their subject. The page tests' helpers are in test_helpers/. Keep each spec function and plain model apart from the code that it checks, however alike they look.

The table is extra/data_table's grid. The page also uses the starter's look, extra/panes, extra/undo, icons, and the dialog, toasts, menus, tooltips and shortcuts widgets. It leaves these parts:

- A choice is typed in the grid's own list and not in widgets/combobox, so that picking from it is as in any select.
- The call sheets aren't data tables, since their order is fixed and each is handed out whole.
- The card isn't an extra/diff_view, since neither form is the older, and the marks have to sit inside cells.
- The groupings aren't widgets/tabs, since they rearrange one table and aren't separate panels.
