# Software Seats in Use

This is a dashboard for whoever pays for an office's software. It invents 240 workstations and a year of their launches, finds the cheapest licenses and bundles for what each one really uses, and totals the savings by renewal date. It runs in the browser, with no server.

It's written in Stet, whose pages are experimental, and has only been tried in Chromium.

    stet run --watch                  # serves http://127.0.0.1:8080, and needs Node 22.15 or later
    stet prove --thorough
    stet test --thorough --scripts    # some tests need Chromium, and one Python 3

## Try it: what can Finance save?
Leave the page's choices as they are at first: 90 days, Any and no quotes.

1. Click **Small example**, which has seven machines that you can check by hand. The page says "Stop paying $1,040 a year".
2. Click **Finance**, under Departments. The bar says "2 of 7 workstations · saves $260 a year".
3. Click **FIN-02**, under Workstations. Its sheet says "Trim: saves $240 a year.", since it holds Gantry and last launched it 91 days ago. Close the sheet.
4. Click **Download the plan**. You get a CSV file with these four rows, and a few more columns. Each date is the first of a month, counted from the month that you're in.

| Date | Action | Product | Workstation | Saving (USD) |
|-|-|-|-|-|
| 3 months on | Buy | Office Suite | FIN-01 | -180 |
| 3 months on | Cancel | Quill | FIN-01 | 90 |
| 5 months on | Cancel | Tally | FIN-01 | 110 |
| 7 months on | Cancel | Gantry | FIN-02 | 240 |

**Full office** works in the same way. To see who has stopped using Reel there, click Reel, and drag across "Days since last use" from 91 days to Never.

## The rules
A *seat* is one paid license or bundle. A *cover* is a set of seats that includes every application that a machine uses. A machine's *steps* say what to renew, cancel, buy or move, and on which day.

A rule that's listed as proved holds for every input. **All the others are only tested.**

### Use and money
- You choose a period, from 30 to 365 days, and each one's button shows what it would save. An application is *used* if the machine has reported a launch within the period, so exactly 90 days ago is within 90 days. "Never" means not in the year that's logged.
- Seats are yearly, are on one machine at a time and have no refunds. A new one is paid for in full when it's first needed, so it can overlap one that's still running, and one date can cost more.
- A saving is the difference between the next twelve months' bills, with and without the changes. Months that are already paid for don't count.
- An office's dates count from the day on which the page is opened, and contracts renew on the first of a month. **Invent another** makes a new office, and has no undo.

### The advice for one machine
These are proved in [advice.stet](site/src/rules/advice.stet), before any seat moves. Each machine gets one of five kinds of advice.
- **Trim** only cancels seats, and **Switch** cancels some and buys others. Both always save money.
- **Keep** changes nothing.
- **Unlicensed** means that the machine uses an application that it has no seat for. It gets one today, however long ago in the period the launch was, and that counts against the savings. No other machine is told to pay more a year.
- **Unknown** means that it hasn't reported for more than 14 days. It renews all its seats, which count in both bills, and saves nothing.

These are proved there too. After the first two, they're about machines that are reporting.
- **A paid seat saves nothing before it renews.** Each saving falls on the renewal day of a seat of that product which the machine holds.
- The steps renew or cancel each seat that the machine holds, once and on its own day, and no other. What they renew and buy is exactly what's recommended, each at its product's price.
- **A recommendation covers every application that's used,** on every day from today, even while the seats change over.
- The recommendation is the machine's "Cheapest cover", unless the change is skipped as too small. No other cover has a lower yearly price.
- Of covers that tie, the one that's named needs the least spent on new seats, so a machine keeps its own seats, or some of them, if they tie. A product that's held is never bought again.
- No purchase could wait another day, since on its day some application that's used has no other license.
- **A cancellation that rests on unreported days has a warning,** with the number of those days, and no other advice has one. That's when the last report is 1 to 14 days old.

No rule can see a launch since the last report, and a late report doesn't change the advice. The warning says to check before canceling, and appears only in the machine's sheet, beside its steps.

If two new bundles share an application that lapses before either is otherwise needed, either may be bought in time for it, and the other waits.

### The smallest saving worth a change
You can set a minimum of $25, $50 or $100 a year. It's Any at first, which sets none. These are proved in [advice.stet](site/src/rules/advice.stet) and [list_prices.stet](site/src/rules/list_prices.stet).
- **A Trim or a Switch is skipped just when it would save less than the minimum,** so exactly the minimum is enough. The machine's whole saving counts, and a change is made whole or not at all.
- A skipped machine is Keep, and renews every seat, even an idle one. What it's said to pass up is exactly what the change would have saved.
- Every other machine gets the same advice as with Any. So **an Unlicensed machine always gets its cheapest cover,** however little that or a part of it saves.
- With Any, lower prices never raise a machine's recommended bill. With a minimum they can, by making a change too small, but by less than the minimum.

A skipped machine's sheet says what a change would save. Wherever "Cheapest cover" appears it still names the cheapest, and every other figure follows the advice.

### Moving spare seats
While **Move spare seats** is on, as it is at first, a paid seat that one machine no longer needs takes the place of another's purchase. Turn it off if your contracts forbid that.
- A seat that's to be canceled is *spare* from the first day on which the seats that its machine renews, or has bought or received by then, include all of that seat's applications that it uses. It stays spare through its renewal day, unless it moves.
- Moves are worked out for the whole office, with the chosen period, minimum and quotes. Purchases are taken by date, and then by workstation name. Of several spare seats, the one whose workstation's name comes first moves. A seat moves once at most, and a bundle moves whole.
- Two steps take the place of the cancellation, and two that of the purchase. The move itself costs and saves nothing. On the seat's renewal day, the giver stops paying for it and the receiver starts.
- Covers, kinds of advice, the summary and "Where the money goes" are the same with the switch on or off.

It's proved in [plan.stet](site/src/rules/plan.stet) and [moves.stet](site/src/rules/moves.stet) that without moves each machine's steps are exactly its advice's. With them, these are proved, **if the whole office's plan is followed.**
- **Every reporting machine has a license on every day for all that it uses,** since a seat leaves only when it's spare.
- **No seat is on two machines at once, or is canceled once it has moved.** Each seat that leaves arrives once, on that day, at the workstation that's named. On every day, the office has exactly as many seats of each product as are paid for.
- A seat is received only in place of a purchase of that product, on the same day. **Nothing is bought while a seat of that product is spare,** even one that moves later.
- Only a machine that reported today has spare seats. A late one keeps its cancellations and its warning, even if another buys the same product, but it may receive a seat. One that's Keep or Unknown only renews.
- **A move changes neither of a machine's yearly bills.** By any day, each machine has saved at least as much as it would have without moves.
- A seat still saves nothing before it renews, and each step is at its product's price. Each seat that a machine holds is renewed, canceled or no longer paid for by it, once and on its renewal day.

A selection's download may move a seat from a machine outside it, and has none of that machine's rows. So **a move says what it has to wait for,** as in "Only after DES-19 has Press Pack.", with " + " between several seats. That's in both machines' sheets. The download has "DES-19 has Press Pack" in its last column, "Only after", on both rows of the move and no others. These are proved of the seats that it names.
- **The move takes away nothing that its giver uses,** if the giver has those seats and the ones that it renews.
- Both sides name the same seats. They're exactly those that the giver buys or receives by that day, and that include an application of the moved seat which it uses and which no seat that it renews includes.

### Quotes
**Try a quote** shows what a vendor's new price would change.
- A quote is in whole dollars, from 1 to 9,999, and may be written as "$1,200.00" in any browser's language. The form gives those limits, and so does each refusal, which saves nothing. They're checked again when saved settings are read.
- A blank field keeps the list price. "Use list prices" drops the quotes, and has no undo.
- **A quote reprices both bills,** so a discount can lower the headline. While any quote is saved and any machine is selected, the summary also compares the recommended bill with list prices.

It's proved in [list_prices.stet](site/src/rules/list_prices.stet) that the comparison is the recommended bill, less what the same machines would be recommended at list prices, with the same period and minimum.

### Selecting machines
Drag across the days since last use to *brush* them, or use the slider under them. Click applications, departments, kinds of advice or a combination to narrow the selection.
- **The period decides what's used, and the brush only selects machines.** Otherwise a brush over old launches would cancel something that was used yesterday. A selected machine brings its whole saving.
- Choosing several applications selects the machines that have any of them installed. An unknown machine matches no brush or combination.
- Under a brush, each row of Applications names what it counts, as in "30 idle", "4 used, 30 idle" or "None".
- Machines that use the same applications are one combination. It names one of its cheapest covers, and in a tie some of its machines may get another at the same price.
- A kind of advice or a combination picks different machines in each period, so the periods' buttons may not compare the same ones.
- The search under Workstations narrows only that list.

These are proved in [filter.stet](site/src/rules/filter.stet), [totals.stet](site/src/rules/totals.stet) and [usage.stet](site/src/rules/usage.stet).
- A selection has exactly the machines that match it, each once and with its advice and its moves unchanged.
- The totals are the sums over those machines, and each of their steps is under its own date. A date's running total counts exactly the savings up to that date, and the last is the whole saving.
- **Each date's saving is the price of what its row cancels or stops paying for, less what it buys or starts paying for.** Those four lists have exactly that date's seats, with a product's starts and stops set against each other.
- An install's state is unknown just when its machine is, and otherwise used or idle as its launches say.

### The table of renewals, and the download
- The "Move" column counts each move that a selected machine takes part in, once, on its day. A moved seat is never under "Cancel" or "Buy". In a window under 1,024 pixels wide, "If all renew" and "Recommended" make way for that column.
- After a day's moves, it says "Start paying for 5 Reel" and then "Stop paying for 1 Quill". A product whose starts and stops cancel out isn't named, so the whole office has no such lines.
- The line beside the switch counts the moves to selected machines, and adds up their prices, even for a seat that moves on its own renewal day.
- The download has a row for each of the selected machines' steps, apart from renewals, with the date of that machine's last report.
- **Its name says which plan it is,** as in "seat-plan-2027-03-01-90-days.csv". After the period come "-minimum-50" with a minimum, "-quotes" while any quote is saved, "-no-moves" with moves off, and "-32-of-240" when some machines aren't selected. It doesn't tell which office, quotes or machines.

### What the browser keeps
- The office, the period, the minimum, the quotes and the switch are saved, and tabs share them. Settings that were saved without a minimum or the switch open with Any, and with moves on. A reload or another office clears the selection.
- Apply saves only the quotes that were edited, and the other fields follow what another tab saves. A mistake counts as an edit, so it keeps its text. If two tabs edit the same quote, the later Apply wins.
- A workstation's sheet closes if a change in another tab takes that machine out of the selection.

### Forced colors
With the browser's forced colors on, the charts keep their colors, in stronger shades, and nothing is faded. A selected row has a frame, a brushed band has its label lit, bars outside the brush are hatched, and the squares of machines that are left out are smaller.

## Where the proofs stop
The proofs are about calls that return, so they don't rule out a panic. They count in days from today, and take it on trust that no two workstations share a name. That a plan starts from advice with no moves is checked on every call.

They don't cover the catalog, meaning its prices, what each bundle includes and that a quote replaces a list price. Nor do they cover the invented offices, calendar dates, that the page gives the rules the settings and the selection that you chose, or anything that's drawn, downloaded or saved. Those are only tested, as follows.
- [model/](site/src/model) is a plain model with its own catalog, which tries every set of bundles and every schedule. It takes its offices from the page's own inventor, and follows the rules' choice in a tie.
- [against_model.tests](site/src/against_model.tests) compares it with the rules on all 256 combinations, thousands of awkward machines and hundreds of awkward offices, with a minimum and without.
- [sessions.tests](site/src/sessions.tests) compares it with the page's figures, its renewals, its first ten workstations and the download, after each choice in seven fixed sessions.
- Other page tests compare the small example with figures that were worked out by hand, and follow the example above on several dates. A typed quote is tried for all 9,999 prices, in ten spellings.
- [forced_colors.py](test/forced_colors.py) measures five screens under Chromium's light and dark forced colors, to see that marks show and differ, text is readable and a selection stands out. No real Windows theme has been tried.

## The code
In site/src, rules/ has the calculation and its claims, offices/ invents the data, state/ has what's been chosen, and views/ draws it. A spec function or the model may look like a copy of the code that it checks. Keep them apart, or one slip would change both.

A view's tests are beside it, and helpers.tests has the steps that they share. A test with a second tab belongs in two_tabs.tests, and any other test of what the browser keeps in saved_settings.tests.

The page uses Stet's look, icons, data tables, dialogs, tooltips and range slider. Stet has no part for charts, so those are drawn by hand. That includes the combinations and the spending, which don't use extra/data_table, since their rows are bars on a shared scale in a fixed order. Tabs were left out so that the charts can be seen responding together, and toasts because each change shows in place.
