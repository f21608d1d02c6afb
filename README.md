# Software Seats in Use

A dashboard for whoever pays for an office's software. It invents 240 workstations and a year of their launches, finds the cheapest licenses and bundles for what each one really uses, and totals the savings by renewal date. It runs in the browser, with no server.

It's written in Stet, whose pages are experimental. This one has only been tried in Chromium.

    stet run --watch                  # serves the page, and needs Node 22.15 or later
    stet prove --thorough
    stet test --thorough --scripts    # some tests need Chromium, and one Python 3

## Using it
- **Choose a period,** from 30 to 365 days. Each button shows what it would save.
- **Choose the smallest saving worth a change:** Any, as it is at first, $25, $50 or $100. A machine that would save less a year is left as it is, unless it's missing a license.
- **Select machines** by dragging across the days since last use, or by clicking applications, departments, kinds of advice or a combination. The slider under the histogram is the same brush for the keyboard. To see who has stopped using Reel, click it and brush from 91 days to Never.
- **Open a workstation** to see its launches, and what to cancel, buy or move on which day.
- **Move spare seats** is a switch in "Savings by renewal date". While it's on, as it is at first, a paid seat that one machine no longer needs takes the place of another's purchase. Turn it off if your contracts forbid that.
- **Try a quote** to see what a vendor's new price would change, and **download the plan** for the selected machines as CSV.
- **Small example** has seven machines that you can check by hand, and **Invent another** makes a new office.

The browser keeps the office, the period, the minimum saving, the quotes and the switch. A reload or another office clears the selection.

## Its rules, and what's proved
A *seat* is one paid license or bundle. A *cover* is a set of seats that includes every application that a machine uses. A machine's *steps* say what to renew, cancel, buy or move, and on which day. An application is *used* if the machine has reported a launch of it within the period. A report may be up to 14 days old, and no rule can see a launch since then.

These are proved of the advice for any one machine, before any seat moves, with any period, prices and minimum, in [advice.stet](site/src/rules/advice.stet). Only a machine that's reporting gets a recommendation.

1. **A recommendation covers every application that's used.** So does the machine's "Cheapest cover", and no other cover has a lower yearly price. That's the one that's recommended, unless rule 10 skips the change.
2. **A machine with no report for more than 14 days is Unknown.** Nothing is canceled or bought for it, and it saves nothing.
3. **A paid seat saves nothing before it renews.** Each saving falls on the renewal day of a seat of that product which the machine holds.
4. The steps renew or cancel each seat that the machine holds, once and on its own day, and no other seat. What they renew and buy is exactly the recommended cover, or for an unknown machine what it holds, and each step is at its product's price.
5. Each application that a reporting machine uses is licensed on every day from today if the steps are followed, even while its seats change over.
6. No purchase could wait another day. On its day, some application that's used has no other license.
7. Of the covers that tie for cheapest, the one that's named needs the least spent on new seats. A product that's held is never bought again.
8. A reporting machine is Unlicensed if it uses an application that it has no seat for, and no other machine is told to pay more a year. Keep changes nothing, Trim only cancels, and Switch cancels and buys. A Trim or a Switch always saves money, and at least the minimum.
9. **A cancellation that rests on unreported days has a warning,** with the number of those days, and no other advice has one. It appears in the machine's sheet alone, and drawing it is only tested.
10. **Skipping a change always gives up less than the minimum for that machine.** A Trim or a Switch is skipped if it would save less than the minimum, and nothing else is, so an Unlicensed machine always gets its cheapest cover. A skipped machine is Keep, and what it's said to pass up is exactly what the change would have saved.
11. **Every machine that isn't skipped gets the same advice as with Any,** which skips none. That Any gives the same advice as the page did before it had a minimum is only tested.

These are proved of the plan with its moves, for any office, in [plan.stet](site/src/rules/plan.stet) and [moves.stet](site/src/rules/moves.stet). With "Move spare seats" off, each machine's steps are exactly its advice's. With it on, **these rules hold if the whole office's plan is followed.** A selection's download may move a seat from a machine outside it, and has none of that machine's rows, so the second rule is for whoever follows only a part.
- **Every reporting machine has a license on every day for all that it uses.** A seat leaves only when the seats that its machine keeps, or has bought or received by then, can stand in for it.
- **No move takes away an application that its giver uses, if the giver has the seats that it renews and those under "Only after".** Both sides of a move name the same seats there. They're exactly the ones that "How seats move" describes, below. Writing them in the sheets and the download, and that no other step has any, is only tested.
- **No seat is on two machines at once, or is canceled once it has moved.** Each seat that leaves arrives once, on that day, at the workstation that's named. On every day, the office's machines have exactly as many seats of each product as are paid for. Each seat that a machine holds is renewed, canceled or no longer paid for by it, once and on its renewal day.
- **With moves on, nothing is bought while a seat of that product is spare,** even one that moves later. Only a machine that reported today has spare seats.
- **A move changes no machine's yearly saving,** and neither of its yearly bills. By any day, each machine has saved at least as much as it would have without moves.
- **A paid seat saves nothing before it renews,** whether it moves or not, and each step is at its product's price.
- A seat is received only in place of a purchase of that product, on the same day. A machine that didn't report today keeps its cancellations, and one that's Keep or Unknown only renews.

These are proved of many machines, in [filter.stet](site/src/rules/filter.stet), [totals.stet](site/src/rules/totals.stet) and [list_prices.stet](site/src/rules/list_prices.stet).
- A selection has exactly the machines that match its departments, advice, applications, brush and combination, each once and with its advice and its moves unchanged.
- The totals are the sums over those machines, with the same yearly bills whether seats move or not, and each of their steps is under its own date. A date's running total counts exactly the savings up to that date, and the last is the whole saving.
- **Each date's saving is the price of what its row cancels or stops paying for, less what it buys or starts paying for,** for any selection. Those four lists have exactly that date's seats, with a product's starts and stops set against each other.
- The comparison with list prices is the recommended bill, less what the same machines' would be at list prices, with the same minimum.
- With Any, lower prices never raise a machine's recommended bill. With a minimum they can, but by less than the minimum for each machine.

The proofs are about calls that return, so they don't rule out a panic. They count in days from today, and stop where the page passes values to the rules or draws the answers.

These are only tested:
- **The catalog,** meaning its prices, what each bundle includes and that a quote replaces a list price, all of which the proofs take on trust.
- **That the page gives the rules** the chosen office, period, minimum, quotes and switch, and turns a click or a drag into the right selection.
- **The order by name,** which decides who gets a seat among one day's purchases, and which of several spare seats moves. The proofs also take it on trust that no two workstations share a name.
- The counts in the charts, the spending on each product, the number of seats that move on each date, the line beside the switch, and that machines which use the same applications count as one combination.
- How a typed quote is read, which is tried for all 9,999 prices in ten spellings.
- That the comparison with list prices is given the selected machines, their period and their minimum, and when it's shown.
- The invented offices, calendar dates, the download, the saved settings and all that's drawn.

A quote's limits are checked at run time, when it's typed and when saved settings are read. That moves start from advice which has none yet is checked on every call.

[model/](site/src/model) has a plain model with its own catalog, which tries every set of bundles and every schedule. It's compared with the rules on all 256 combinations and on thousands of awkward machines, and its moves with theirs on hundreds of awkward offices, each with a minimum and without. Where a tie allows a machine several plans, the model's moves start from the one that the rules chose. [sessions.tests](site/src/sessions.tests) compares it with the page after each change in seven fixed sessions, which change the office, period, minimum, quotes, switch and selection. They read back every renewal date, the line beside the switch, the downloaded plan, the comparison with list prices, the charts' figures and the first ten workstations. The model takes its machines from the page's own inventor. [two_tabs.tests](site/src/two_tabs.tests) has two tabs change the settings while a dialog is open, with mistakes in its fields too. Other page tests compare the small example with figures that were worked out by hand.

[forced_colors.py](test/forced_colors.py) measures screenshots of five screens under Chromium's light and dark forced colors. Every mark has to show, kinds that usually differ have to still differ, all text has to be readable, and whatever is selected has to stand out. No real Windows theme has been tried.

## Its other rules
- **The brush and the period are separate.** The period decides what counts as used, and the brush only selects machines. Otherwise a brush over old launches would cancel something that was used yesterday. A selected machine brings its whole saving, and not just that of the chosen application.
- Under a brush, each row of Applications names what it counts, as in "30 idle", "4 used", "4 used, 30 idle" or "None".
- Choosing several applications selects the machines that have any of them installed.
- A kind of advice or a combination picks different machines in each period, so while one is selected, the periods' buttons may not compare the same machines.
- A launch exactly 90 days ago is within 90 days. "Never" means not in the year that's logged.
- A machine has stopped reporting after more than 14 days of silence. Its seats count in both bills. It matches no brush or combination, since its use isn't known.
- **A late report doesn't change the advice.** If a machine last reported 1 to 14 days ago and its steps cancel a seat, its sheet says beside them how many days haven't been reported, and to check before canceling. No other sheet has that warning. Every row of the downloaded plan has the date of its machine's last report.
- Seats are yearly, are on one machine at a time and have no refunds. A new one is paid for in full when it's first needed, so a bundle can overlap a seat that's still running, and one date can cost more.
- A saving is the difference between the next twelve months' bills. Months that are already paid for don't count for or against a switch.
- An application that's used without a seat gets one today, however long ago in the period it was launched. That counts against the savings.
- If a machine's seats tie with the cheapest cover, it keeps them, even if that's only some of its seats.
- A combination names one of its cheapest covers. In a tie, some of its machines may get another at the same price.
- If two new bundles share an application that lapses before either is otherwise needed, one is bought in time for it and the other waits. Either may be bought first.
- A quote is in whole dollars, from 1 to 9,999. It may be written as "$1,200.00", whatever the browser's language. The form gives those limits, and so does each refusal, which saves nothing.
- **A quote reprices both bills,** renewals and purchases alike, so a discount can lower the headline. While any quote is saved and any machine is selected, the summary also says how much less or more the recommended bill is than at list prices. That's for the very machines that are selected, in the same period and with the same minimum, each with the advice that it would get at list prices.
- **A download's name says which plan it is,** as in "seat-plan-2027-03-01-90-days.csv". After the period come "-minimum-50" with a minimum, "-quotes" while any quote is saved, "-no-moves" with moves off, and "-32-of-240" when some machines aren't selected. The name doesn't tell which office, which quotes or which machines.
- "Use list prices" and "Invent another" have no undo.
- Tabs share the office, the period, the minimum saving, the quotes and the switch. Apply saves only the fields that were edited, and the rest follow what another tab saves. A field with a mistake in it counts as edited, so it keeps its text, and Apply refuses it. If two tabs edit the same quote, the later Apply wins.
- A workstation's sheet closes if a change in another tab takes that machine out of the selection.
- An invented office's dates count from the day on which the page is opened. Contracts renew on the first of a month.
- **With the browser's forced colors on,** the charts keep their colors, in stronger shades, and nothing is faded. A selected row has a frame, a brushed band has its label lit, bars outside the brush are hatched, and the squares of machines that are left out are smaller.
- The search under Workstations narrows only that list.

## The smallest saving worth a change
Any sets no minimum, and is the choice in settings that were saved before there was one. With a minimum:
- A machine whose change would save less than that a year is **left as it is**. Exactly the minimum is enough for a change. It's the machine's whole saving that counts, with the chosen period and quotes, so a change is made whole or not at all.
- Its advice is Keep. It renews every seat, even an idle one, saves nothing, and neither gives nor receives a seat. Since it cancels nothing, it has no warning about a late report.
- Its sheet says what a change would save. There and in Workstations, "Cheapest cover" still names the cheapest, as "What's used together" does. Every other figure follows the advice.
- **An Unlicensed machine is never left as it is,** however little it saves, since a recommendation has to cover all that's used. It gets its cheapest cover, as it does with Any, even if a part of that change saves little.
- A lower price may raise a machine's recommended bill, by less than the minimum, if it makes a change too small to be worth it.

## How seats move
With "Move spare seats" off, nothing moves. With it on:
- A seat that the plan cancels is **spare** from the first day on which the seats that its machine is keeping, with those bought or received by that day, include all of that seat's applications that the machine uses. It stays spare through its renewal day, unless it moves.
- Only a machine that reported today gives up a seat. A late one's seats never count as spare, so it keeps its cancellations and its warning, and another machine may buy the same product meanwhile. It may receive a seat. An unknown machine does neither.
- Purchases are taken by date, and then by workstation name. If a seat of that very product is spare on that day, it moves on that day in place of the purchase. Of several, it's the one whose workstation's name comes first. A seat moves once at most, and a bundle moves whole.
- Moves are worked out for the whole office, with the chosen period, minimum and quotes. A selection never changes them, so the other machine may be outside it. A selection's money counts only its own machines' steps.
- A move costs and saves nothing on its day. On the seat's renewal day the giver stops paying for it and the receiver starts, at its price or quote. So covers, kinds of advice, yearly savings, the summary and "Where the money goes" are the same with the switch on or off.
- A sheet and the download have two steps, the move and the change in who pays, in place of each cancellation or purchase that a move replaces.
- **A move says what it has to wait for.** Take the moved seat's applications that the giver uses and that no seat it renews includes. If there are any, the move names every seat that the giver buys or receives by that day which includes one, with " + " between several. Both machines' sheets say "Only after DES-19 has Press Pack." Both rows of the move have "DES-19 has Press Pack" in the download's last column, "Only after", which is empty on all other rows.
- The table's "Move" column counts each move that a selected machine takes part in, once, on the day of the move. A moved seat is never under "Cancel" or "Buy". In a window under 1,024 pixels wide, "If all renew" and "Recommended" make way for it.
- After a day's moves, that column says "Start paying for 5 Reel" and then "Stop paying for 1 Quill". For each product, that's the moved seats that the selected machines start paying for on that day, less those that they stop paying for, unless it comes to zero. So it never appears for the whole office.
- The line beside the switch counts the moves to selected machines, and adds up their prices. That includes a seat which moves on its own renewal day, though it's then paid for on the day that the purchase would have been.

## The code
In site/src, rules/ has the calculation and its claims, offices/ invents the data, state/ has what's been chosen, and views/ draws it.

The page uses Stet's look, icons, data tables, dialogs, tooltips and range slider. Stet has no part for charts, so those are drawn by hand. That includes the combinations and the spending, which have rows but don't use extra/data_table, since they're bars on a shared scale in a fixed order. Tabs were left out so that the charts can be seen responding together, and toasts because each change shows in place.
