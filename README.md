# Certified Cocoa Balance

A chocolatier mixes certified and ordinary beans, and may label only as much as its certified purchases support. This page follows that credit through roasting and pressing, month by month. It shows how much may carry the claim, the first overdrawn month, the stranded powder and the beans that would close the gap.

It runs in the browser, with no server. It's written in Stet, whose pages are experimental, and has been tried only in Chromium.

## Using it

Run `stet run --watch` and open the address that it prints, or `stet release` to write the site to site/dist. The first visit shows a made-up chocolatier.

- **Monthly plan.** Type the beans, ground cocoa, butter and powder that are bought, and the planned sales, or paste them from a spreadsheet. A sale that would overdraw the balance turns red. The line above the grid explains the current cell, and says how much more of a product could be sold.
- **Opening balance.** Enter the credit that the plan starts with, by its month of purchase.
- **Recipes and yields.** Enter the products, the yields, and how long credits last.
- **Ledger.** Follow each of the four credits from opening to closing, with what's bought apart from what's processed. Its CSV has both under Added.
- **Overdrawn sales.** See every sale that's cut short, and the purchases that would cover them.

Each change is saved in the browser. The last 200 can be undone, until the page is reloaded or another tab changes the plan. The plan can be downloaded and opened again, and the ledger and the sales exported as CSV.

A tab that has slept through another's changes turns down your first change, says so, and shows the newest plan.

No figure is cut short in its cell, at any width of window. A grid that doesn't fit scrolls sideways, and its names and the ledger's headings stay in view.

### Entries

These must always hold:

- A weight is saved at its true size, in the cell that was picked, or else it's refused. Two weights never become one.
- However an entry is left, short of cancelling it, it's either in force or the page says that it wasn't kept, for long enough to read.
- A move changes the place of the current product by one, and its recipe and sales go with it. It stays the current product. The page doesn't scroll, so the button stays under the pointer, and the product may leave the window.

In every grid that takes entries:

- **Up and Down keep the entry and move,** as Page Up and Page Down do. So do Left and Right, if the entry was begun by typing over its cell. In a cell that was opened first, by Enter, F2, a double click or a button, those two move within the text. Home and End move within any entry's text. With Shift or Ctrl, a key goes as far as it does from a closed cell. A refused entry stays open with its reason, as after Enter.
- **A click or a double click picks the cell where it began,** even if the grid moves meanwhile, and in the ledger too. A drag selects a block once the pointer has moved more than 4 pixels.
- **A tap or a swipe on any row keeps a good entry.** A swipe picks no cell, and leaves a refused entry open.
- **A message says that an entry wasn't kept** if it's refused and another cell is picked, or if its row or its year goes. So it does if the entry gives the figure that its cell was opened with, and another tab or Undo has changed that since. The message shows for five seconds, from when its tab is looked at.

A yield or a life that's being typed is wiped if another tab, Undo or another plan changes any of them, and the page says so. Reloading or closing the page leaves an entry and doesn't cancel it, so a good one is kept, there or in a grid. If it's refused just then, the browser asks before it leaves, which a phone's may not do.

### Numbers

A weight is from 0 to 100’000’000 kg, with one decimal at most, after a point or a comma. Thousands may be marked with apostrophes, spaces or commas.

A number whose only mark is one comma with exactly three digits after it is refused, as 250.000 is, since 250,000 could mean 250 kg or 250’000 kg. So a sheet that marks thousands with commas can't give a whole weight from 1,000 to 999,999 that way. Write 250, or else 250000, 250’000 or 250,000.0. The page reads 1,250,000 and 12,000.5 and 250,5, and refuses 1’250,000.

### Whole kilograms

While the switch above the ledger is on, the ledger, a copy from it and its CSV have no decimals. Nothing else changes, and the plan is still worked out to 100 g. The switch is off when the page opens, and stays as it's set when the year, the section or the plan changes. It isn't saved, and isn't a step of Undo.

- **Each weight goes to the nearest kilogram,** with a half going up. A year's weight is rounded from its true total, so it may differ from the sum of the months as they're shown. One that comes to 0 is a dash on the page, and 0 in the CSV.
- **A column must still add up exactly,** and so must a line of the CSV. Where the nearest kilograms wouldn't, that rule wins: a weight that's added, used or expired is rounded the other way, and stays less than 1 kg from the true one. So 1’000 kg bought, 101.5 roasted and 898.5 at closing read 1’000, 101 and 899. Opening and closing are always the nearest.
- **The CSV rounds Added and Used as one weight each,** where the page has two lines for them. So if both lines have tenths, a weight in the CSV can be 1 kg from what the page gives.

A copy leaves a month of 0 empty, as it does with the switch off.

### Pasting

Several cells that are pasted or dropped into an open cell replace its entry, and land or are refused as if the cell were only selected. One cell goes into the text, unless it has a line break inside it.

A paste into the monthly plan that begins in a month lands by position. One that begins in the column of names goes by name, wherever the cursor is. Either is one step of Undo.

- Each line goes to the row of its name, which may be "Beans bought" or one of the three rows under it, from January of the year on show. An empty cell clears its month, and a short line leaves the later months alone.
- Spaces round a name don't count, but capitals do.
- Blank lines, lines that are named for a result row, and the year's total are skipped.
- The whole paste is refused if a name fits no row, fits two or comes twice, and the message gives that name. A product that's called "Overdrawn" or "Butter bought" fits two. It's also refused if a line has no name, runs past the year's total, or has a weight that can't be read.

In the recipes a paste lands by position, and a new name renames its row's product, which keeps its sales. The whole paste is refused if it would put an existing product's name on another row, even a name that the same paste replaces. Spaces round a name don't count there either.

### The opening balance

Each of the four credits takes one weight for each of the 120 months before the plan, and no other month has a row. An entry's life counts from its purchase, and its row shows the last month. One that ended before the plan is kept and marked as expired, and counts nowhere unless the life is lengthened. The rest are January's opening in the ledger.

Weights can be pasted there by position. A paste that begins in the column of months is refused, since its weights could land beside other months than their own.

### Changing years

- **Removing the first year** makes its closing credit the opening balance, each part with its month of purchase. That replaces the old opening balance, expired entries included. It's refused if a weight would be over a cell's limit.
- **Adding a year before** turns the opening entries of that year into its purchases, and older ones stay.

Either says what it did, and is one step of Undo. Neither changes a ledger figure or a covered sale in the other months. The beans to close the gap may differ there, but only if the removed year was overdrawn.

### Replacing the plan

The browser keeps one plan. New and Open ask before they replace it: download it and then replace it, replace it, or cancel. Escape cancels.

- Nothing is asked if the plan on show is the untouched example, an untouched blank plan of any year, or the same as the new one. A file that isn't a plan is just refused.
- If another tab changes the plan while the question is open, nothing is replaced. The question closes, and the page says why and shows the newest plan.

Plans from when only beans could be bought open as they were. The page of that time can't read one that's saved now.

A saved plan that can't be read is set aside, and the page opens with the example. For as long as any is set aside, the page says so, and offers to download its exact text or to discard it. Discarding can't be undone.

## How the balance works

- **Each purchase earns its own credit,** kilogram for kilogram. Ground cocoa, butter and powder last as long as beans that are bought in the same month.
- **A credit's life counts the month of its purchase,** so six months from January end with June. Processing doesn't restart it.
- **Processing is on need:** in the month of a sale, and only for what an ingredient's own account lacks, even if older beans then expire. Ground cocoa in stock can be pressed, and keeps its date. Of the ground cocoa that's used, the products get the oldest, and the press gets the rest.
- **In each account the oldest purchase goes first,** whether it's opening, bought or processed. So butter that's pressed from January's beans goes before butter that's bought in March. The rule holds within each account, and not across them, so processing stays on need: March's butter is used while older beans are still unpressed.
- **Products are served in the order of the recipes,** and earlier months first. A product carries the claim only as far as all its ingredients are covered. The rest of the sale uses no credit, and leaves no debt. Another order might let more carry the claim, and in a plan that stays overdrawn, buying more can even lower the total.
- **A loss to rounding counts as cutting a sale,** however small. So where no beans are spare, the room for more holds for exactly the weight that's shown, as its line says, and isn't a ceiling. A smaller sale can cut another one, and a much larger one may not. In the example with its gap closed, a smaller sale of Chocolat chaud can cut another by 6 kg, and its room in August 2027 is shown as 37’219.5 kg, though 43’880.5 kg would fit. site/src/rules/room.tests has a plan whose room is 0, though 100 kg would fit.
- **The gap is closed with beans, month by month, with no margin.** Each month gets the fewest beans that cover it, once the earlier months have theirs. Buying sooner can round better, so the total isn't always the least possible. A search of random five-month plans that buy only beans saved at most 700 g. Buying more or selling less afterwards can round worse and overdraw a month again. In such plans that took up to 400 g of beans to mend.

Weights are kept to 100 g, with yields rounded down and recipes rounded up. One set of yields applies to the whole plan. A plan has up to 6 calendar years and 40 products, and a cell up to 100’000’000 kg.

## Limits

- A paste by name skips its thirteenth number unchecked, as the year's total. So an article number after the name shifts every month, and December is lost.
- Recipes that are pasted in another order and spelled differently rename their rows, and so swap sales.
- A yield or the life counts only after Enter or on leaving its field. Until then, Ctrl+Z there changes just the text.
- A new product's name isn't selected, and long names that begin alike read the same in the monthly plan.

## Questions that the brief leaves open

A certifier may answer these differently.

- **What's a "product" in the balance equation?** Each thing that has credit: beans, ground cocoa, butter and powder. Finished chocolate isn't kept in stock.
- **What's stranded?** Opening, bought or pressed powder that no planned sale uses, whether it expires during the plan or is left when that ends.

## The rules

These are proved for every plan, by the claims in site/src/rules.

| Rule | Where |
|-|-|
| Opening plus additions minus use and expiry equals closing, exactly, for each credit, and for the part of it that dates from any one month. None of those weights is negative, and a month opens with what the last one closed with. | account, month |
| In whole kilograms, a column of the ledger and a line of its CSV still add up exactly, and each weight is less than 1 kg from the true one. Opening and closing are the nearest kilogram, with a half going up, and so are the others wherever that adds up. With the switch off, a column has the true weights. | rounding, account, statement |
| The plan starts with all of each opening entry that hasn't expired, with its month of purchase, and with no other credit. An entry can be set only for the 120 months before the plan. | plan |
| Each purchase earns its own credit, kilogram for kilogram, dated in its month. | month |
| A credit is spent only once, whether it's opening, bought or processed. | ledger |
| A credit is spent no earlier than the month of its purchase, and no later than the last month of its life. It expires then, and not before. | ledger, account |
| In each account, the oldest credit goes first. | account |
| Processing makes no credit younger or older. What's made from a purchase keeps its date, though rounding can move 100 g to an older one. Of the ground cocoa that a month uses, the press gets the newest. | month |
| Each ingredient is paid for from its own account, so powder never covers butter. Butter and powder come from the same pressing, at their yields. A month processes only what its own sales lack, so a month that roasts leaves no ground cocoa. | month |
| In any run of months, the products that carry the claim hold no more ground cocoa, butter or powder, or all three together, than could be made from the purchases and opening credit that are valid at some time in that run. | ledger |
| A sale is cut short only if the credit that its month has left, after the sales ahead of it, couldn't cover 100 g more, however it's roasted or pressed. | sales |
| These rules allow only one set of books, and a month's books depend on no later month. | month, ledger |
| The planned total is that of every sale in the plan. The total that may carry the claim is that of their covered parts, and the two are equal exactly when no sale is cut short. | balance |
| Stranded powder is all the powder that the plan opens with, buys or presses, less what's in products that carry the claim. | balance |
| The first overdrawn month has a sale that's cut short, and no earlier month has. It's also the first month with beans to close the gap. If no month is overdrawn, no beans are asked for. | balance, closing |
| "Add them to the purchases" adds the beans that were asked for, changes nothing else, and leaves no month overdrawn. It's refused exactly when a cell would go over its limit. | closing |
| With only some of those beans, and no other change, the plan is still overdrawn. | closing |
| If a sale has room for more, exactly that weight can be added and be covered in full, without cutting any sale in any month. Another 100 g wouldn't be covered, would cut a sale, or would be over the cell's limit. | room |
| Adding or removing a year leaves every other purchase and sale with its date and its product. A new last year is empty. A new first year has no sales, and its only purchases are the opening entries that were dated in it. Older entries stay. | plan |
| Removing the first year makes its closing credit the opening balance, each part with its month of purchase. It's refused exactly when a part is over a cell's limit. | years |
| Removing the first year, or adding one before, changes no ledger figure and no covered sale in the other months. | years |
| Adding, moving, renaming or removing a product, or setting a recipe, a purchase, an opening entry or a sale, changes no other entry. A product moves with its name, recipe and sales. | plan |

One more is proved, in site/src/views/named_paste.stet: a pasted name finds the only row of that name, and finds none only if there's no such row or more than one. Putting the line's figures there is only tested.

The proofs stop here:

- They're about calculations that finish. That nothing overflows is only tested, on the largest plan at the worst yields, and with the most of every credit.
- They take each month's credit as the earlier months left it. So a sale may be cut short, and beans asked for, where processing older credit before it expired would have covered the sale.
- They say nothing of closing the gap with more beans or in other months, or of adding to a sale any weight but the room or 100 g more. "How the balance works", above, says why.
- Apart from the rule on pasted names, they cover only the calculations in site/src/rules. That the page gives those the right plan, month and product, and puts their answers on screen and in the CSV files, is only tested.

These are checked as the page runs:

- A plan that's opened or read from storage keeps to the limits, has a figure for every month of itself and its opening balance, and has no two products with exactly the same name. Otherwise it's refused.
- A year or a product is added only if there's room, a new product's name is unused, and a plan's only year isn't removed. The page never offers such a change.

These are only tested:

- That an empty year at the end changes no month's results.
- That moving the plan's start changes the beans to close the gap only if a removed year was overdrawn.
- That a plan which was saved when only beans could be bought opens with the same figures.
- That the switch changes nothing but the ledger, its copy and its CSV, and which weight is rounded the other way.
- That no figure is cut short, in windows from 320 to 1920 pixels wide, and that the names and headings stay in view. That shaded rows stay within their table was only seen in pictures.
- That the diagram adds up, and that its labels cover no stream.
- That a percentage is read as hundredths, since the claims share that constant with the code.
- The overdrawn weight that's shown for a sale, what becomes of one purchase, the totals that are bought and pressed, the expiry dates and marks that are shown, the weight and month that a refused removal names, and the beans and spare powder beside each recipe.
- That a figure that's pasted with a name lands in the row of that name or nowhere, and that no pasted name moves to another product's sales.
- That a refused paste or a cancelled replacement changes nothing, that the team's work isn't replaced without their say, and that a plan that's set aside is offered until it's discarded.
- That a spreadsheet's number is read at its true size, or refused.
- The rules under "Entries", and on pasting into an open cell, in each grid. Touch was only emulated, and dropping cells was only tried by hand. That a moved product takes its recipe and sales is proved, but which product the buttons move is only tested.
- All that's drawn, typed, saved, undone or exported, and entries made in two tabs at once. Page tests compare these with a plan that was worked out by hand, in site/src/sample.tests.

The ledger is also compared with a slow model that keeps a token for each 100 g, in case a claim shares a mistake with the code.

Run `stet prove --thorough` and `stet test --thorough --scripts` to check it all. The page tests need Chromium.

## The code

site/src/rules has the rules, with no state or views. Its files that end in _lemmas hold only steps of proofs. site/src/store.stet holds the plan and its history, and site/src/views draws it. There, every grid is drawn through picks.stet, which says what the pointer picks, and entries.stet says what becomes of an entry.

The tables and grids are extra/data_table's, and the tabs, menus, dialog, toasts, tooltips, shortcuts, file button, icons and undo are Stet's too. extra/sortable is left out, since its rows can't be a table's, so two buttons put the products in order. Stet has no part for charts, so those are drawn here.
