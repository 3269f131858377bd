# Two Beds

The census of Orrasay, a made-up island, has come back with 2,942 rows, and about a hundred of them are people who were listed twice: students, deckhands, children with two homes. You're the supervisor, and have to make each person count once.

It's a page with no server, written in Stet. Stet's pages are experimental, and this one has only been tried in Chromium.

    stet run --watch    # serves the page, and prints its address
    stet test           # runs the tests
    stet release        # writes the site to site/dist

## Using it

- **Settle a pair.** The card shows two forms with their differences marked, and what the residence rules say. Pick where the person counts (Alt+A or Alt+B) or call them two people (Alt+X), and go on with Alt+N. The other row stays, faded, as a visitor.
- **Send someone back** (Alt+R) when the forms can't settle it, and hear what was said at the door.
- **Search, filter, sort and group** by district, household or enumerator. Grouping by *Likely doubles* pulls the pairs together. Each heading has people listed, people counted, and how far that could still fall.
- **Correct a cell** by typing in it, or paste over a block. *Edit rows* changes a column in every row that matches the filter, and *Settle clear pairs* does the easy cases at once.
- **See where the doubt is** on the map. The card's A and B are marked at their households, or nearby in the same district if they'd cover a label or each other.
- **Check your count** against who really lives there. A few doubles stay hidden until you type in a birthday from the form's margin, or pair their rows by hand (Alt+W).

F1 has the residence rules and all the keys. Your work is saved in the browser. Undo goes back 100 steps, and is cleared by a reload or by a change in another tab.

Ctrl+Z and Ctrl+Shift+Z do what the Undo and Redo buttons do, even in the search box, and never change the search or the filters. While you're typing in a cell, or a dialog is open, they reach only the text that you've typed there.

Both rows of an undecided pair count, so settling it can only lower a figure. "Could fall by" doesn't add up across groups, because a pair that spans two could lower either of them, but not both. Under a filter, the headings cover the matching rows, and the bottom line says how many count elsewhere.

## The rules that it keeps

These are proved, in site/src/rules and site/src/island:

| Rule | Where |
|-|-|
| Rows that are confirmed as one person count exactly once between them. A verdict makes the chosen row count, moves nobody else, and changes no form. | people.stet, desk.stet |
| However rows are grouped, the groups' counts add up to the count of all those rows. | tally.stet |
| However the undecided pairs are settled, a group's count doesn't rise, and falls by no more than its "could fall by". | tally.stet, review.stet |
| A bulk edit or a paste changes only the rows that it's given, and if it changed anything, one undo restores the whole census. | desk.stet |
| *Settle clear pairs* picks only undecided pairs with both rows among those that it's given, and is one undo too. | residence.stet, desk.stet |
| Whichever pair is shown, the places chosen for its two markers are clear of each other, and of the room that's kept for every district's name and figures. Each place is checked as it's chosen. | geography.stet |

These are only tested:

- That the page gives those functions the right rows, such as the ones that match the filter, and draws their answers. Page tests read the figures back for a nine-row island that was worked out by hand.
- That "could fall by" is no larger than it need be. It's compared with trying every way to settle small cases. It can overstate where three or more rows are linked, and two of them have been ruled to be different people.
- That an edit sets the column that was chosen.
- That every district has clear places for two markers, and that a marker that moves stays in its district. Page tests check that the widest labels fit their room, and that the drawn markers cover none.
- Finding likely doubles, the residence rules, the marks on differences, the final check, redo, saving and the keys.

The matcher compares each row with the next twelve that have a similar birthday, so it can miss a pair if you give many rows one date.

## The code

In site/src, rules/ has plain functions and their claims, island/ makes up the returns and lays out the map, state/ has the page's vars, and views/ draws them.

The table is extra/data_table's grid. The page also uses the starter's look, extra/panes, extra/undo, icons, and the dialog, toasts, menus, tooltips and shortcuts widgets. It leaves extra/diff_view, which shows a before and an after, since neither of two forms is the older and the marks have to sit inside cells. It leaves widgets/tabs because the groupings rearrange one table, and aren't separate panels.
