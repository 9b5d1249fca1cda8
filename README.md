# Certified Cocoa Balance

A chocolatier mixes certified and ordinary beans, and may label only as much chocolate as its certified purchases support. Each purchase earns a credit. Beans' credit is roasted into ground cocoa, which can be pressed into butter and powder, and credit that isn't spent in time expires.

This page follows that credit month by month. You give it your purchases, recipes and planned sales. It tells you how much may carry the claim, which month is the first to be overdrawn, how much powder is stranded, and how many beans would close the gap.

## Running it

Run `stet run --watch` and open the address that it prints, or run `stet release` to write the site to site/dist. The page needs no server, and saves your plan in the browser. It's written in Stet, whose pages are experimental, and has been tried only in Chromium.

## An example

The first visit shows a made-up chocolatier, which runs out of credit in October 2027.

1. In the monthly plan, click October 2027 of "Beans bought", type 12000, and press Enter. October is now covered, but November isn't.
2. Click "Add them to the purchases". The page says "Added 9’928.7 kg of beans, in 1 month." November now buys 17’928.7 kg, and every sale is covered.

The four answers at the top of the page change like this:

| | May carry the claim | First overdrawn month | Stranded powder | Beans to close the gap |
|-|-|-|-|-|
| At first | 351’663.5 kg | October 2027 | 39’929.4 kg | 21’928.7 kg |
| After step 1 | 369’354.2 kg | November 2027 | 42’012.7 kg | 9’928.7 kg |
| After step 2 | 386’300 kg | None | 43’347.4 kg | 0 kg |

## Making your own plan

Choose New and then "A blank plan", and go through the sections.

1. In **Recipes and yields**, enter your products, the yields, and how long credits last.
2. In **Opening balance**, enter any credit that you start with, by its month of purchase.
3. In **Monthly plan**, type or paste the beans, ground cocoa, butter and powder that you buy, and the sales that you plan. A sale that would overdraw the balance turns red. The line above the grid explains the current cell, and says how much more of a product could be sold.
4. In **Overdrawn sales**, see every sale that's cut short, and the purchases that would cover them.
5. In **Ledger**, follow each of the four credits from opening to closing, with what's bought apart from what's processed.

Download gives you the plan, to open again, and the ledger and the sales as CSV.

## What's proved and what's only tested

The rules of the balance are proved for every plan. A credit is spent only once, during its life, and with the oldest going first. Powder never covers butter, every account adds up exactly, and the beans that are asked for do close the gap.

The page around them is only tested. That includes typing, pasting, saving and Undo, and that the right answers reach the screen and the CSV files.

Below, a rule that ends with names in brackets is proved, by the claims in those files of site/src/rules. **Every other rule is only tested,** unless it says otherwise. "Where the checks stop" has the details. To check it all, run `stet prove --thorough` and `stet test --thorough --scripts`. The page tests need Chromium.

## How the balance works

One set of yields applies to the whole plan. Weights are kept to 100 g, with yields rounded down and recipes rounded up. [month, sales]

### Earning and expiry

- Each purchase of beans, ground cocoa, butter or powder earns its own credit, kilogram for kilogram, dated in its month. [month]
- A credit can be spent from the month of its purchase to the last month of its life, and expires then. Its life counts the month of the purchase, so six months from January end with June. [ledger, account]
- The opening balance takes a weight of each credit for each of the 120 months before the plan, and for no other month. The plan starts with all of each entry that hasn't expired, dated in its month of purchase, and with no other credit. [plan, plan_edits]
- Each row of the opening balance shows the last month of its life. An entry that ended before the plan is kept and marked as expired, and counts again if the life is lengthened enough.

### Roasting and pressing

- A month processes only what its own sales lack, even if older beans then expire. So a month that roasts leaves no ground cocoa. [month]
- Butter and powder come from the same pressing, at their yields. Ground cocoa in stock can be pressed too. Of the ground cocoa that a month uses, the products get the oldest, and the press gets the rest. [month]
- Processing makes no credit younger or older. What's made from a purchase keeps its date, though rounding can move 100 g to an older one. [month]

### Spending

- A credit is spent only once, whether it's opening, bought or processed. [ledger]
- Each ingredient is paid for from its own account, so powder never covers butter. [month]
- The oldest credit goes first within each account, and not across them. So butter that's pressed from January's beans goes before butter that's bought in March, but March's butter is used while older beans are still unpressed. [account, month]
- Earlier months are served first, and then the products in the order of the recipes. A product carries the claim only as far as all its ingredients are covered, and the rest of its sale uses no credit and leaves no debt. A sale is cut short only if the credit that's left for it couldn't cover 100 g more, however it's roasted or pressed. [sales, month]
- Opening plus additions minus use and expiry equals closing, exactly, for each credit and for the part of it that dates from any one month. None of those weights is negative, and a month opens with what the last one closed with. [account, month]
- In any run of months, the products that carry the claim hold no more ground cocoa, butter or powder, or all three together, than could be made from the purchases and opening credit that are valid at some time in that run. [ledger]
- These rules allow only one set of books, and a month's books depend on no later month. [month, ledger]

These books aren't always the best possible. Another order of products might let more carry the claim, and in a plan that stays overdrawn, buying more can even lower the total. A sale may also be cut short, and beans asked for, where processing older credit before it expired would have covered it.

### The answers

- The planned total is that of every sale in the plan. The total that may carry the claim is that of their covered parts, and the two are equal exactly when no sale is cut short. [balance]
- The first overdrawn month has a sale that's cut short, and no earlier month has. It's also the first month with beans to close the gap, and if there's no such month, no beans are asked for. [balance, closing]
- Stranded powder is all the powder that the plan opens with, buys or presses, less what's in products that carry the claim. [balance]
- The gap is closed with beans, with no margin. Each month gets the fewest that cover it, once the earlier months have theirs, so with only some of them and no other change, the plan is still overdrawn. [gap, closing]
- "Add them to the purchases" adds those beans, changes nothing else, and leaves no month overdrawn. It's refused exactly when a cell would go over its limit. [closing]
- If a sale has room for more, exactly that weight can be added and be covered in full, without cutting any sale in any month. Another 100 g wouldn't be covered, would cut a sale, or would be over the cell's limit. [room]

A loss to rounding counts as cutting a sale, however small it is. So the last three rules say nothing of other weights or other months.

- Buying sooner can round better, so the gap isn't always the least possible. A search of random five-month plans that buy only beans saved at most 700 g. Buying more or selling less afterwards can round worse and overdraw a month again, which in such plans took up to 400 g of beans to mend.
- Where no beans are spare, the room isn't a ceiling, as its line says. In the example with its gap closed, the room for Chocolat chaud in August 2027 is 37’219.5 kg. Yet 43’880.5 kg would fit, and a smaller sale can cut another by 6 kg. site/src/rules/room.tests has a plan whose room is 0, though 100 kg would fit.

## Changing the plan

A plan has up to 6 calendar years, from 1900 to 2999, and up to 40 products.

- Adding, moving, renaming or removing a product, or setting a recipe, a purchase, an opening entry or a sale, changes no other entry. A product moves with its name, recipe and sales. [plan_edits]
- "Move up" and "Move down" must always move the current product by one place, and it stays the current product. A move doesn't scroll the page, so the button stays under the pointer, and the product may leave the window.
- Adding or removing a year leaves every other purchase and sale with its date and its product. A new last year is empty. A new first year has no sales, and its only purchases are the opening entries that were dated in it. Older entries stay. [plan_edits]
- Removing the first year makes its closing credit the opening balance, each part with its month of purchase. That replaces the old opening balance, expired entries included. It's refused exactly when a part is over a cell's limit. [years]
- Removing the first year, or adding one before, changes no ledger figure and no covered sale in the other months. [years]
- Each of those two says what it did, and is one step of Undo. The beans to close the gap may differ in the other months, but only if the removed year was overdrawn. An empty year at the end changes no month's results.

## Entering figures

These two rules must always hold, and the rest of this section says how they're kept:

- A weight is saved at its true size, in the cell that was picked, or else it's refused. Two weights never become one.
- However an entry is left, short of cancelling it, it's either in force or the page says that it wasn't kept, for long enough to read.

### Numbers

A weight is from 0 to 100’000’000 kg, with one decimal at most, after a point or a comma. Thousands may be marked with apostrophes, spaces or commas. The page reads 1,250,000 and 12,000.5 and 250,5, and refuses 1’250,000.

A number whose only mark is one comma with exactly three digits after it is refused, as 250.000 is, since 250,000 could mean 250 kg or 250’000 kg. Write 250, or else 250000, 250’000 or 250,000.0.

### Picking and opening a cell

A click or a double click picks the cell where it began, even if the grid moves meanwhile, and in the ledger too. A drag selects a block once the pointer has moved more than 4 pixels. A swipe picks no cell.

Type over a cell, or open it first with Enter, F2, a double click or, on a touch screen, the Edit button. Home and End move within any entry's text. Left and Right do so only if the cell was opened first.

### Leaving an entry

- Enter, Up, Down, Page Up and Page Down keep the entry and move, and so do Left and Right if it was typed over its cell. With Shift or Ctrl, a key goes as far as it does from a closed cell. A tap or a swipe on any row keeps the entry too.
- A refused entry stays open with its reason after any of those keys, or a swipe.
- The page says that an entry wasn't kept if it's refused and another cell is picked, or if its row or its year goes. So it does if the entry gives the figure that its cell was opened with, and another tab or Undo has changed that since. The message shows for five seconds, from when its tab is looked at.
- A yield or a life that's being typed is wiped if another tab, Undo or another plan changes any of them, and the page says so.
- Reloading or closing the page leaves an entry and doesn't cancel it, so a good one is kept, in a grid or among the yields. If it's refused just then, the browser asks before it leaves, which a phone's may not do.

### Pasting

A paste is one step of Undo, and one that's refused changes nothing. It lands by position, unless it begins in a grid's first column:

- **In the monthly plan,** it then goes by name, wherever the cursor is. Each line goes to the row of its name, which may be a product or one of the four purchases, from January of the year on show. An empty cell clears its month, and a short line leaves the later months alone. Blank lines, lines that are named for a result row, and the year's total are skipped.
- **That paste is refused** if a name fits no row, fits two or comes twice, and the message gives that name. A product that's called "Overdrawn" or "Butter bought" fits two. It's also refused if a line has no name, runs past the year's total, or has a weight that can't be read.
- **In the opening balance,** it's refused, since its weights could land beside other months than their own.
- **In the recipes,** it still lands by position, and a new name renames its row's product, which keeps its sales. It's refused if it would put an existing product's name on another row, even a name that the same paste replaces.

Spaces round a pasted name don't count, but capitals do.

Several cells that are pasted or dropped into an open cell replace its entry, and land or are refused as if the cell were only selected. One cell goes into the text, unless it has a line break inside it.

## Reading the results

No figure is cut short in its cell, at any width of window. A grid that doesn't fit scrolls sideways, and its names and the ledger's headings stay in view.

The ledger has two lines for what's added, and two for the ground cocoa that's used, where its CSV has one weight for each. A copy from the ledger leaves a month of 0 empty.

### Whole kilograms

While the switch above the ledger is on, the ledger, a copy from it and its CSV have no decimals. Nothing else changes. The switch is off when the page opens, and stays as it's set when the year, the section or the plan changes. It isn't saved, and isn't a step of Undo.

- With the switch off, a column has the true weights. With it on, a column and a line of the CSV still add up exactly, and each weight is less than 1 kg from the true one. Opening and closing are the nearest kilogram, with a half going up, and so are the other weights wherever that adds up. A year's weights are rounded from their true totals. [statement, account, rounding]
- Where the nearest kilograms wouldn't add up, a weight that's added, used or expired is rounded the other way. So 1’000 kg bought, 101.5 roasted and 898.5 at closing read 1’000, 101 and 899.
- A year's weight may differ from the sum of its months as they're shown. If both of the ledger's lines have tenths, the CSV's one weight can be 1 kg from what the page gives.
- A weight that comes to 0 is a dash on the page, and 0 in the CSV.

## Saving and replacing the plan

The browser keeps one plan, and each change is saved there. The last 200 can be undone, until the page is reloaded or another tab changes the plan. A tab that has slept through another's changes turns down your first change, says so, and shows the newest plan.

New and Open ask before they replace the plan. You can download it and then replace it, replace it, or cancel, as Escape does.

- Nothing is asked if the plan on show is the untouched example, an untouched blank plan of any year, or the same as the new one. A file that isn't a plan is just refused.
- If another tab changes the plan while the question is open, nothing is replaced. The question closes, and the page says why and shows the newest plan.

Plans from when only beans could be bought open with the same figures. The page of that time can't read one that's saved now.

A saved plan that can't be read is set aside, and the page opens with the example. For as long as any is set aside, the page says so, and offers to download its exact text or to discard it. Discarding can't be undone.

## Limits

- A paste by name skips its thirteenth number unchecked, as the year's total. So an article number after the name shifts every month, and December is lost.
- Recipes that are pasted in another order and spelled differently rename their rows, and so swap sales.
- A yield or the life counts only after Enter or on leaving its field. Until then, Ctrl+Z there changes just the text.
- A new product's name isn't selected, and long names that begin alike read the same in the monthly plan.

## Questions that the brief leaves open

A certifier may answer these differently.

- **What's a "product" in the balance equation?** Here it's each thing that has credit: beans, ground cocoa, butter and powder. Finished chocolate isn't kept in stock.
- **What's stranded?** Here it's any powder that no planned sale uses, even if it's bought, or is still valid when the plan ends.

## Where the checks stop

The proofs are about calculations that finish. That nothing overflows is only tested, on the largest plan at the worst yields, and with the most of every credit. So is that a percentage is read as hundredths, since the claims share that constant with the code. The ledger is also compared with a slow model that keeps a token for each 100 g, in case a claim shares a mistake with the code.

Two things are proved outside site/src/rules. In views/named_paste.stet, a pasted name finds the only row of that name, and finds none only if there's no such row or more than one. Putting the line's figures there is only tested. In reported.stet, a weight that's already whole isn't rounded again on its way to the ledger or its CSV.

These are checked as the page runs:

- A plan that's opened or read from storage keeps to the limits, has a figure for every month of itself and its opening balance, and has no two products with exactly the same name. Otherwise it's refused.
- A year or a product is added only if there's room, a new product's name is unused, and a plan's only year isn't removed. The page never offers such a change.

That the page gives the calculations the right plan, month and product is only tested, mostly against a plan that was worked out by hand, in site/src/sample.tests. So are these figures:

- A sale's overdrawn weight, what becomes of one purchase, and the totals that are bought and pressed.
- The expiry dates and marks that are shown, and the weight and month that a refused removal names.
- The beans and spare powder beside each recipe.
- The diagram, which has to add up, and whose labels cover no stream.

The layout is tested in windows from 320 to 1920 pixels wide, and touch is only emulated. Dropping cells was only tried by hand, and that shaded rows stay within their table was only seen in pictures.

## The code

All of it is in site/src.

- **rules/** has the calculations, with no state or views. plan.stet is what the team enters, with its edits, its saved forms and the words of its claims in three parts beside it. Files that end in _lemmas hold only steps of proofs.
- **store.stet** holds the plan and its history, and rescue.stet the saved plans that can't be read. on_show.stet says which section and year are on show.
- **views/** draws the page. Every grid goes through picks.stet, which says what the pointer picks. The three that take entries are each a `sheet` from entries.stet, which opens an entry, saves it, and says if it wasn't kept.
- **driver.tests** has the steps that the page tests share.

The tables and grids are extra/data_table's, and the tabs, menus, dialog, toasts, tooltips, shortcuts, file button, icons and undo are Stet's too. extra/sortable is left out, since its rows can't be a table's, so two buttons put the products in order. Stet has no part for charts, so those are drawn here.
