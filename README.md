# Two Beds

The census of Orrasay, a made-up island, has come back with 2,942 rows, and about a hundred of them are people who were listed twice: students, deckhands, children with two homes. You're the supervisor, and have to make each person count once.

It's a page with no server, written in Stet. Stet's pages are experimental, and this one has only been tried in Chromium.

    stet run --watch    # serves the page, and prints its address
    stet test           # runs the tests
    stet release        # writes the site to site/dist

## Rules and limits

- **A change of district takes the household along.** After a row's District changes, every row whose Household is exactly the same is in that district, visitors too. Nothing else changes in those that come along, and no verdict does, so the population is the same. A message says how many came, and one Undo takes it all back. A paste goes by the households as it leaves them. Giving a row the district that it has moves nobody.
- **A household can still be split,** by changing only a row's Household, or in an older save. It stays so until the district of one of its rows changes.
- **A bulk edit never changes a row that the filter hides.** So *Edit rows*, or a paste that changes several rows, is refused if a hidden row would have to come along. Typing or pasting in one row isn't a bulk edit, and brings its household whatever the filter.
- **A refused change changes nothing,** adds no step to undo, and says why, naming a household. A paste is also refused if it would change rows of one household to two different districts.
- **Typing a choice saves the first in its list that starts with all that you've typed,** whatever the case and however slowly you type. That goes for Sex, District, Listed as, On the night, Enumerator and Visit. Text that starts none is refused, and the choices are named. Backspace takes back a letter, and picking from the list starts the typing afresh. While the list is dropped down, the keys are the browser's.
- **What you type after Tab or a click reaches the person whom you were correcting or clicked, or nobody.** The cursor follows that row wherever the correction moves it, and opens a folded group to do so. Enter goes to the next row, or to the nearest that's left if that one has left the table too.
- **If the correction takes that row out of the search or filter, no row is picked,** and a message names the person. Typing, Enter, Delete and a paste then change nothing, and Tab stays in the table. A click, Up, Down, Page Up, Page Down, Ctrl+Home, Ctrl+End, or the next or previous pair picks a row. Left, Right, Undo and a change of filter don't. It's the same if you end the correction by leaving the table, and its row is then filtered out or folded away. When a paste, Delete, a verdict or Undo takes the cursor's row away, the cursor just goes to the row in its place.
- **One press of a shortcut acts once,** whatever was clicked last. Alt with a key that isn't a shortcut changes nothing. A character that's typed with AltGr starts an edit, and so does one typed with Ctrl+Alt, which Windows treats alike, unless it's a plain letter, digit or space.
- **A doubt is kept.** A pair whose two rows the matcher doesn't suggest is kept once you send it back or reopen its verdict, as part of the same step to undo. Just looking at two rows keeps nothing. A kept pair is saved, no correction removes it, and it's like any other undecided pair: if one of its rows becomes a visitor, it follows that person. New returns have none. Sending back or reopening a pair that the matcher does suggest doesn't keep it, so it goes if you correct its clues away.
- **A split is never silent.** Whenever *Reopen* or *Two people* splits someone who was confirmed on three or more forms, a message says where each of the two now counts, and where they're a visitor. The page doesn't ask first. The message stays until it's dismissed, stops being true, or is replaced by the next such message.
- **A crowded birthday is warned of.** The matcher misses no likely pair for a row whose birthday is the same as, or a slip from, those of at most 100 other rows. A slip is a day and month that are swapped, or a year out. Two rows that are both beyond that limit are compared only if they're within twelve of each other, in order of birthday and name. For as long as any comparison is skipped, the card warns that doubles may be hidden, and names the commonest crowded date. So does the hint in *Check my count*, in place of any other, unless the survey finds that the count is perfect.
- **A plan loses no pair.** An undecided pair needs a visit if its card says "Worth a second visit", and asking about either row answers it. Only rows that match the filter are asked about, and a pair with no such row is left out. Every other pair is answered by the plan or listed as left over, and is left over only if each enumerator who could answer it is full.
- **A plan spares needless knocks.** A door is one household under one enumerator, and nobody gets more doors than your limit, which is from 1 to 99. Among enumerators with room, the plan takes the door that answers the most pairs not yet answered, again and again. Ties go to the enumerator with the fewest doors, then the first by name, then by walking order. No door is listed twice, or without a pair to answer.
- **Walking order** is by street, A to Z whatever the case or accents, and then by house number. That's the first of a household's words, if it starts with a digit, so 12a comes between 12 and 13. A household with no number in front is its own street.
- **A call sheet never shows the other row.** An entry has one row's name and birthday, and each different reason of the pairs that it's asked about for. Only the list of pairs left over has both addresses, and that's on no sheet and not in the download.
- **Sending out changes only the planned rows' Visit,** in one step to undo. Unlike *Send back*, it keeps no pair.
- **Settling answered pairs overrules nothing.** An answered pair is undecided, has a row that's Sent back, and has both rows among those that match the filter as you click. The earliest in the returns gets the verdict that its card advises, and then the pairs are looked at again, until none is left. So the verdicts can be more or fewer than the button said. It's one step to undo, and never joins people whom you ruled different, or parts rows that you confirmed.
- **Send back isn't a bulk edit.** It and the verdicts act on both of the card's rows, whatever the filter.
- **"Could fall by" is only an upper bound** where four or more rows are linked, and two of them have been ruled to be different people.
- **Work is kept only in the browser's ordinary storage.** A killed browser can lose the last minute's work, and the download can't be read back in. A save that can't be read is set aside under `census.unread`, which the page can't restore.
- **A date with slashes is read by the browser's language.** `04/08/2007` is 8 April in American English, and 4 August in British.
- **A search matches each word anywhere in a row,** so "1 Peat Road" matches 72 rows, and not one household.
- **Down doesn't leave an open cell.**
- ***Count new returns* doesn't ask first.**
- **Giving a row its double's household removes a suggested pair,** with no message.
- **An older save's three-form verdict frees only the card's row** when it's reopened or called two people, since that save doesn't say which rows went along.

## Using it

- **Settle a pair.** The card shows two forms with their differences marked, and what the residence rules say. Pick where the person counts (Alt+A or Alt+B) or call them two people (Alt+X), and go on with Alt+N. The other row stays, faded, as a visitor.
- **Send someone back** (Alt+R) when the forms can't settle it, and hear what was said at the door.
- **Plan visits** (Alt+V) to share out all such pairs in the filter. Set the most doors for each enumerator, which is 5 when the page opens, and read their call sheets. *Download* saves those as a CSV. *Send them out* marks their rows as Sent back and closes the plan. The sheets aren't saved, so download them first.
- **Settle answered pairs** to give every pair that has had a second visit the verdict on its card. It's beside *Settle clear pairs*, and Ctrl+K finds both.
- **Search, filter, sort and group** by district, household or enumerator. Grouping by *Likely doubles* pulls the pairs together. Each heading has people listed, people counted, and how far that could still fall.
- **Correct a cell** by typing in it, or paste over a block. In a column with choices, the start of one is enough. *Edit rows* changes a column in every row that matches the filter, and *Settle clear pairs* does the easy cases at once, unless a second visit has contradicted their forms.
- **Change a row's district,** and the rest of its household comes along. To move several households with *Edit rows*, filter so that all of their rows show, as a search for a street does.
- **See where the doubt is** on the map. The card's A and B are marked at their households, or nearby in the same district if they'd cover a label or each other.
- **Check your count** against who really lives there. A few doubles stay hidden until you type in a birthday from the form's margin, or pair their rows by hand (Alt+W).

F1 has the residence rules and all the keys. Your work is saved in the browser. Undo goes back 100 steps, and is cleared by a reload or by a change in another tab. A tab that has missed another's work catches up, and asks you to repeat your change. You're warned if the save can't be read.

Ctrl+Z and Ctrl+Shift+Z do what the Undo and Redo buttons do, even in the search box, and never change the search or the filters. While you're typing in a cell, or a dialog is open, they reach only the text that you've typed there.

Someone on three or more forms is settled a pair at a time. A row that becomes a visitor takes its own visitors along, and gets them back if you reopen that pair or call it two people.

A second visit to either door changes the advice. The card quotes only the doors that were visited. *Send back* works until both have been, and after that for a pair that isn't on the list yet.

Both rows of an undecided pair count, so settling it can only lower a figure. "Could fall by" doesn't add up across groups, because a pair that spans two could lower either of them, but not both. Under a filter, the headings cover the matching rows, and the bottom line says how many count elsewhere.

## The rules that it keeps

The rules in this table are proved, in site/src/rules and site/src/island. Each proof starts once the page has turned your keys and clicks into a change. So none says that the page picks the row that you clicked, reads the value that you typed, passes on the rows that match the filter, or acts once for one key press. Those are tested, as the list below the table says.

| Rule | Where the proof stops | Where |
|-|-|-|
| Rows that are confirmed as one person count exactly once between them. | | people.stet |
| Picking a row makes every row of both people count there. Reopening a pair, or calling it two people, moves only its visitor and the rows that came with that. Nobody else moves, and verdicts about other people stand. Giving a pair the verdict that it has changes nothing. | Which rows came with a visitor is proved only as far as the next rule says. | people.stet |
| If you settle an undecided pair, and then change the verdict or take it back, the first one leaves no trace in who is who, however many forms the two are on. | With other verdicts in between, it's compared with a plain model on five rows. | people.stet |
| A split is reported just when a verdict parts someone who was on three or more forms. The report has all of their rows and no others, each with the row where it now counts. | Putting that into words, and showing it, are tested. | split.stet |
| Verdicts take effect in the order that they're given, and change no form. *Send back* marks its two rows as visited, and changes no other cell and no verdict. | | desk.stet |
| An undecided pair that's sent back, or a pair that's reopened, is then on the list of undecided pairs. If the matcher didn't suggest it, it's also kept: no correction or bulk edit removes it, and it's on that list, once, whenever its two people have no verdict. A suggested pair isn't kept, so a correction can remove it. | Saving it, and which pairs the page passes on as suggested, are tested. | desk.stet, people.stet, review.stet |
| A correction or a paste that isn't refused puts the new values in its cells, with the spaces tidied in a name or household. It changes no verdict, and no other cell but the District of those who come along. | A row that's pasted with the district it already has can still come along with a housemate. Tidying, and merging with another tab's change to the same form, are tested. | desk.stet, forms.stet |
| *Edit rows*, unless it's refused, sets the chosen column in each matching row. It never changes another column, another row or a verdict. | | desk.stet, changes.stet |
| After a correction, a paste or a bulk edit changes a row's district, its whole household is in that district. A row comes along only if one of its household was given a different district from the one it had, and the number that's reported is how many came. | Showing that number is tested. | households.stet, desk.stet |
| Households cause a refusal in just two cases: a paste changes rows of one household to different districts, or a bulk edit would bring a hidden row along. A paste that changes several rows is a bulk edit. A refusal leaves the census, Undo and Redo as they were. | That the page saves nothing, and names the right household, is tested. It also refuses a value that a cell can't hold, a paste that doesn't fit, and a change in a tab that has missed another's work. | households.stet, desk.stet |
| A verdict, *Send back*, a correction, a paste or a bulk edit is one step to undo, and undoing it restores the whole census. Redo reverses an undo. | Going back further, to 100 steps, is tested. | desk.stet |
| The matcher suggests only likely pairs. It misses one only if each of its rows has a birthday like those of over 100 others, and then it reports a date that's so crowded. | A real double may not be a likely pair: two rows of one household never are, nor is a row with no birthday. The clues, which dates are alike, and showing the warning, are tested. | matching.stet |
| *Settle clear pairs* picks only undecided pairs whose rows both match the filter. Each gets the verdict that its forms point to and its card advises, and none overrules another. | That it picks any, and the residence rules themselves, are tested. | residence.stet, review.stet, desk.stet |
| Each undecided pair that needs a visit and has a matching row is either answered by the plan or left over, and never both. It's left over only if each enumerator who could answer it is full. | The residence rules, which say what needs a visit, are tested. | visits.stet |
| No enumerator gets more doors than the limit, and no door is listed twice. Each door has a pair to answer that no other door was chosen for, and asks about just its own matching rows in those pairs. | Which door is chosen next, and the order of doors and rows, are compared with a plain model. Reading the limit is tested. | visits.stet |
| Each door on a call sheet has the names and birthdays of just the rows that are planned there. | That no door is missing from the sheets, their reasons and the CSV are tested. | call_sheets.stet |
| The rows to send out are just those that are planned. | *Send them out* is a bulk edit of their Visit, with the rules above. That the page makes that edit is tested. | visits.stet |
| *Settle answered pairs* leaves no answered pair among the matching rows. It never joins people who were ruled different, or parts rows that were confirmed. Nobody starts or stops counting at a hidden row. It changes no form and keeps no pair, and one undo restores the whole census. | Which pairs it takes, in what order, their verdicts and how many it reports are compared with a plain model. | answers.stet, desk.stet |
| The choice that's found for some text is the first that starts with it, and none is found only if none does. | Ignoring case, gathering the keys, and saving or refusing the answer, are tested. | choices.stet |
| However rows are grouped, the groups' counts add up to the count of all those rows. | | tally.stet |
| However the undecided pairs are settled, a group's count doesn't rise, and falls by no more than its "could fall by". | It covers the pairs that were found or kept. That the figure is no larger than it need be is tested. | tally.stet, review.stet |
| The table is given every form, in order, and a row is a visitor just when it isn't counted. | | rows.stet, review.stet |
| For any two forms, there's always a place on the map for both markers, clear of each other and of the room that's kept for every district's name and figures. A marker stays at its household if that's clear. | Tests check that a marker that moves stays in its district, that the widest labels fit their room, and that the drawn markers cover none. | geography.stet |

Placing the map's markers is also proved never to crash. The other proofs say what a change does if it finishes. That a row exists is checked as the page runs, and a save is checked as it's loaded.

No proof covers state/ or views/. These are only tested:

- That the page gives a bulk edit just the rows that match the filter. On the whole island, filters.tests tries every value of every filter, 36 mixes of filters, search words, order, grouping and folds, and three searches for numbers or dates. It compares all that's saved with a plain filter's answer, and again after one undo. It tries a paste and *Settle clear pairs* under one filter each, and households.tests tries pastes of districts under a search. *Plan visits* and *Settle answered pairs* are tried under a few filters and searches, in their own tests.
- That the page passes on the right pair and cells, and draws the answers. Page tests read the figures back for a nine-row island that was worked out by hand, and add up every heading of each grouping on the whole island.
- That keys and clicks reach the right cell, once. landing.tests ends three corrections by Tab, Shift+Tab and clicks in seven layouts, and reads back whom the next keys changed. typed_choices.tests types every choice of every column. one_press.tests tries three shortcuts after 13 kinds of click, and Alt with every letter. AltGr is only emulated.
- That "could fall by" is no larger than it need be. It's compared with trying every way to settle small cases, including every case of three rows.
- The marks on differences, the final check, saving and the keys. No command saves over work that its tab hasn't seen, though two saves within a few milliseconds can still lose one.

## The code

In site/src, rules/ has plain functions and their claims, island/ makes up the returns and lays out the map, state/ has the page's vars, and views/ draws them.

The table is extra/data_table's grid. The page also uses the starter's look, extra/panes, extra/undo, icons, and the dialog, toasts, menus, tooltips and shortcuts widgets. The page hears keys and clicks before the grid does, to type choices and to keep the cursor with its row. A choice is typed in the grid's own list and not in widgets/combobox, so that picking from it is as in any select. The call sheets are lists and not data tables, since their order is fixed and each is handed out whole. It leaves extra/diff_view, which shows a before and an after, since neither of two forms is the older and the marks have to sit inside cells. It leaves widgets/tabs because the groupings rearrange one table, and aren't separate panels.
