# Certified Cocoa Balance

A chocolatier mixes certified and ordinary beans, and may label only as much as its certified purchases support. This page follows that credit through roasting and pressing, month by month. It shows how much may carry the claim, the first overdrawn month, the stranded powder and the beans that would close the gap.

It runs in the browser, with no server. It's written in Stet, whose pages are experimental, and has been tried only in Chromium.

## Using it

Run `stet run --watch` and open the address that it prints, or `stet release` to write the site to site/dist. The first visit shows a made-up chocolatier.

- **Monthly plan.** Type purchases and planned sales, or paste them from a spreadsheet. A sale that would overdraw the balance turns red. The line above the grid explains the current cell, and says how much more of a product could be sold.
- **Recipes and yields.** Enter the products, the yields, and how long credits last.
- **Ledger.** Follow each of the four credits from opening to closing.
- **Overdrawn sales.** See every sale that's cut short, and the purchases that would cover them.

Each change is saved in the browser, and can be undone until the page is reloaded or another tab changes the plan. The plan can be downloaded and opened again, and the ledger and the sales exported as CSV.

## Questions that the brief leaves open

A certifier may answer these differently.

- **When does a credit expire?** Its life counts the month of its purchase, so six months from January end with June. Processing doesn't restart the clock. Both are the stricter reading.
- **When are beans processed?** In the month that a sale needs them, and no more than it needs. So ground cocoa's account closes at zero. The products get the oldest ground cocoa, and the press gets the rest.
- **Who goes short?** Earlier months are served first, and then the products in the order of the recipes. A product carries the claim only as far as all its ingredients are covered. The rest of the sale uses no credit, and leaves no debt.
- **What's a "product" in the balance equation?** Each thing that has credit: beans, ground cocoa, butter and powder. Finished chocolate isn't kept in stock.
- **What's stranded?** Powder that no planned sale uses, whether it expires or is left when the plan ends.
- **What about credit from before the plan?** A plan opens with none. Add the year before, with its purchases and sales.

Weights are kept to 100 g, with yields rounded down and recipes rounded up. One set of yields applies to the whole plan. A plan has up to 6 calendar years and 40 products, and a cell up to 100’000’000 kg.

## The rules

These are proved for every plan, by the claims in site/src/rules.

| Rule | Where |
|-|-|
| Opening plus additions minus use and expiry equals closing, exactly, for each credit and for each month's purchase within it. None of those is negative, and a month opens with what the last one closed with. | account, month |
| A credit is spent only once. | ledger |
| It's spent no earlier than the month of its purchase, and no later than the last month of its life. It expires then, and not before. | ledger, account |
| In each account, the oldest credit goes first. | account |
| Each ingredient is paid for from its own account, so powder never covers butter. Butter and powder come from the same pressing, at their yields, and no more is processed than the sales need. | month |
| By the end of any month, the products that carry the claim hold no more cocoa, and no more butter, than all the beans bought by then could give. | ledger |
| A sale is cut short only if no roasting or pressing could cover 100 g more of it, after the sales ahead of it. | sales |
| The first overdrawn month has a sale that's cut short, and no earlier month has. | balance |
| With the beans that close the gap, no month is overdrawn. | gap |

The proofs are about calculations that finish. That nothing overflows is only tested, on the largest plan at the worst yields.

These are only tested:

- That processing takes from the right purchases, where several are in stock. The ledger is compared with a slow model that keeps a token for each 100 g.
- That no month's extra beans could be 100 g less.
- The room for more sales. A search finds it, and tries its answer on the rest of the plan.
- The totals at the top, stranded powder included, and all that's drawn, typed, saved, undone or exported. Page tests compare these with a plan that was worked out by hand, in site/src/sample.tests.

Run `stet prove --thorough` and `stet test --thorough --scripts` to check it all. The page tests need Chromium.

## The code

site/src/rules has the rules, with no state or views. site/src/store.stet holds the plan and its history, and site/src/views draws it.

The tables and grids are extra/data_table's, and the tabs, menus, dialog, toasts, tooltips, shortcuts, file button, icons and undo are Stet's too. extra/sortable is left out, since its rows can't be a table's, so two buttons put the products in order. Stet has no part for charts, so those are drawn here.
