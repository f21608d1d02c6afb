# Software Seats in Use

A dashboard for whoever pays for an office's software. It invents 240 workstations and a year of their launches, finds the cheapest licenses and bundles for what each one really uses, and totals the savings by renewal date. It runs in the browser, with no server.

It's written in Stet, whose pages are experimental. This one has only been tried in Chromium.

    stet run --watch                  # serves the page, and needs Node 22.15 or later
    stet prove --thorough
    stet test --thorough --scripts    # some tests need Chromium

## Using it
- **Choose a period,** from 30 to 365 days. Each button shows what it would save.
- **Select machines** by dragging across the days since last use, or by clicking applications, departments, kinds of advice or a combination. The slider under the histogram is the same brush for the keyboard. To see who has stopped using Reel, click it and brush from 91 days to Never.
- **Open a workstation** to see its launches, and what to cancel or buy on which day.
- **Try a quote** to see what a vendor's new price would change, and **download the plan** for the selected machines as CSV.
- **Small example** has seven machines that you can check by hand, and **Invent another** makes a new office.

The browser keeps the office, the period and the quotes. A reload or another office clears the selection.

## Its rules, and what's proved
These are proved of the advice for any one machine, with any period and prices, in [advice.stet](site/src/rules/advice.stet).

1. **A recommendation covers every application launched within the period,** and no other choice of licenses and bundles covers them for less a year.
2. **A machine that has stopped reporting is unknown.** Nothing is canceled or bought for it, and it saves nothing.
3. **A paid seat saves nothing before it renews.** Each saving falls on the renewal day of a seat of that product which the machine holds.
4. Each application that a reporting machine uses is licensed on every day from today, even while its seats change over.
5. A machine that already has seats for all that it uses is never told to pay more a year.

It's also proved that selecting machines never changes their advice, that the totals are the sums over those machines, and that each date's running total counts exactly the savings up to that date. The proofs are about calls that return, so they don't rule out a panic.

These are only tested:
- **The catalog,** meaning its prices and what each bundle includes, which the proofs take on trust. A separate model checks the price of all 256 combinations, and the full office's savings.
- Which machines a brush or a click selects, and the counts in the charts.
- The labels Trim, Switch, Keep and Unlicensed, and that a purchase waits until it's needed.
- The invented offices, calendar dates, the download, the saved settings and all that's drawn. Page tests read the small example back, and compare it with figures that were worked out by hand.

## Where the brief was silent
- **The brush and the period are separate.** The period decides what counts as used, and the brush only selects machines. Otherwise a brush over old launches would cancel something that was used yesterday. A selected machine brings its whole saving, and not just that of the chosen application.
- A launch exactly 90 days ago is within 90 days. "Never" means not in the year that's logged.
- A machine has stopped reporting after more than 14 days of silence. Its seats count in both bills. It matches no brush or combination, since its use isn't known.
- Seats are yearly, belong to one machine and have no refunds. A new one is paid for in full when it's first needed, so a bundle can overlap a seat that's still running, and one date can cost more.
- An application that's used without a seat is bought today, which counts against the savings.
- If a machine's seats tie with the cheapest cover, it keeps them.
- A quote is in whole dollars, from 1 to 9,999, and applies to renewals and purchases alike.
- The invented dates count from the day on which the page is opened. Contracts renew on the first of a month.
- The search under Workstations narrows only that list.

## The code
In site/src, rules/ has the calculation and its claims, offices/ invents the data, state/ has what's been chosen, and views/ draws it.

The page uses Stet's look, icons, data tables, dialogs, tooltips and range slider. Stet has no part for charts, so those are drawn by hand. That includes the combinations and the spending, which have rows but don't use extra/data_table, since they're bars on a shared scale in a fixed order. Tabs were left out so that the charts can be seen responding together, and toasts because each change shows in place.
