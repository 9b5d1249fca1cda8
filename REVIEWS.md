# Reviews

## 2027-01-09, of commit 301132e

I tried the released page in Chromium, with real keys, clicks and clipboard.

- **The rules.** 96 random two-year plans agreed with a model of my own on the claimed total, the first overdrawn month, stranded powder, the room for more and the second year's ledger. In whole kilograms that ledger and the CSV added up, and stayed within 1 kg. Closing the gap closed it, and removing the first year and adding it again left the second year's ledger alone.
- **Entries.** Odd numbers and names, pastes by name and position, double clicks, Undo, and two tabs.
- **Saved work.** Old, cut and altered files, a saved plan that can't be read, and full storage.
- **Size.** The largest plan answered an entry in under half a second. No figure was cut short from 320 to 1920 pixels, at the usual size of text.

I found no fault in the balance, and two bugs in entering figures.

### Bugs

**1. A column of weights that's pasted into an open cell becomes one huge weight.**

- Input: in the example, double-click July 2027 of "Beans bought". Paste two spreadsheet cells, 500 above 200 (`500\r\n200\r\n`), and press Enter. Opening the cell with Enter or F2 does the same.
- Right answer: 500 kg of beans and 200 kg of ground cocoa, as when the cell is only selected, or else a refusal, as two cells side by side get. README.md says that a paste lands by position, and that a spreadsheet's number is read at its true size or refused. October 2027 stays overdrawn, with a gap of 21’428.7 kg.
- What it did: the cell read `500 200`, and was saved as 500’200 kg of beans, with no message. The page then said that no month is overdrawn, and that all 386’300 kg may carry the claim. Sales and the opening balance do it too: 50, 200 and 300 opened a plan with 50’200’300 kg.

**2. A refused entry is dropped unannounced if the next click opens another cell.**

- Input: in the example's recipes, type 62.25 over Noir 72%'s ground cocoa, and click "Add a product". Or in the monthly plan, type 9,000 over its January, and double-click its February.
- Right answer: a message, there long enough to read, that the entry wasn't kept. README.md says "If you leave an entry that was refused, the page says that it doesn't count", and a single click on another cell gets one.
- What it did: the old 62% or 3’600 kg stayed in force, and the page was left with no message. One showed only during the click, for under 0.3 s, so the person never learns that the entry was refused.

### For the owner to decide

Each of these was seen. They may be meant, but could hurt a user.

- **Arrow keys don't end an entry,** though the page's help says "Move with the arrow keys, and type over a cell". Typing 500, Down, 200 and Enter, as in a spreadsheet, saves 500’200 kg in the first cell.
- **Processing only on need can ask for beans that earlier pressing would save.** Take yields of 80%, 40% and 50% and a life of 3 months. Buy 100 kg of beans in January and 32 kg of butter in March, and sell 100 kg of a product with 32% butter in both March and April. March spends the newer butter while the beans expire, so April is overdrawn and 100 kg of beans are asked for. Pressing January's beans in March would cover both. Should the brief's "oldest going first" hold across the accounts?
- **Whole kilograms aren't always the nearest,** as the ticket asks, so that columns add up: 101.5 kg roasted can read 101. In my random plans, 18% of the columns had such a weight.
- **A sale within the room that's shown can overdraw a month.** With the terms above and 100.2 kg of beans in January, sell 100 kg with 32% butter in February. A product with 40% powder, served first, has room for 15 kg in January, but 10.1 kg of it overdraws February by 0.4 kg.
- **Recipes that are pasted in another order, and spelled a little differently, swap sales.** In the example, pasting "Lait des alpes" and "Noir 72 %" with their recipes over the first two rows gives each the other's sales. The page says only "Changed 6 cells".
- **The warning that the plan isn't being saved is only at the top of the page.** With storage full and a window of 1280 by 720, it's out of view of someone who's typing in the grid.

## 2027-01-09, second review, of commit 2067ebf

I tried the released page in Chromium, where the first review didn't look. The code is the same, so its two bugs are still open.

- **Picking a cell.** Clicks in grids that have been scrolled, in narrow windows, and on a touch screen, which Chromium emulated.
- **Other entries.** Putting products in order, the yields and the life, Undo with a Swiss keyboard, odd names, pastes that overrun, and a cell that another tab changes. Fast typing lost no key, even in the largest plan.
- **The other figures.** In 40 random plans with opening and bought credit, the sales' CSV, the count of overdrawn sales, and the lines on the beans bought and the credit left agreed with a model of my own. The diagram added up.

I found no fault in the balance, and five more bugs in entering a plan.

### Bugs

**1. In a grid that's been scrolled, a click can pick another month or product, which then gets the entry.**

- Input: in the example, in a window of 1280 by 720, open the opening balance and scroll it down by 164 pixels with the wheel. July 2026 is then the top row, with 28 of its 32 pixels in view. Click the middle of its beans, type 5000, and press Enter. The button has to be down for a moment, as in any real click, and 30 ms is enough.
- Right answer: 5’000 kg in July 2026, the cell that was clicked. Credits last 6 months, so that has expired, and January 2027 opens with no credit.
- What it did: the grid jumped, and the weight was saved in August 2026, with no message. January 2027 opened with 5’000 kg of beans. Each of seven offsets that hid a part of the top row gave the month above it.
- Also: with 40 products, the same click in the monthly plan saved the sale for the product above. In a window 640 pixels wide, scroll the example's monthly plan 300 pixels sideways, and click Noir 72%'s May, which is wholly in view. The entry replaced April's sale. At 1024 pixels, that took a cell that was mostly behind the names.

**2. On a touch screen, a valid entry is thrown away by a tap on another row.**

- Input: in the example, at 1024 by 768, tap Noir 72%'s January and then Edit, and replace 3600 with 90000. Tap the cell below it.
- Right answer: 90’000 kg is kept, as it is after Enter, a tap in the same row, a tap outside the grid, or a mouse's click on that cell. January 2027 is then overdrawn, and the gap is 82’806.2 kg.
- What it did: the sale stayed 3’600 kg, and the first overdrawn month October. A line said "“90000” wasn't kept", with no reason, until Edit was tapped again. A double tap on the cell below left no message at all. A swipe that begins on another row drops the entry too. The recipes and the opening balance do the same after a tap, and so does a phone's width.

**3. "Move up" and "Move down" can move the wrong product, from the second click on.**

- Input: in the example, open the recipes, where Noir 72% is the current product, and click "Move down" four times, without first clicking a cell. Or add a product, name it, press Enter, and click "Move up" several times.
- Right answer: the same product moves each time, as it does once its cell has been clicked. Noir 72% ends up last, and 354’116.8 kg may carry the claim.
- What it did: the cursor stayed behind, so every second click moved the neighbor and undid the first. Noir 72% was still first, with 351’663.5 kg, and the new product never got more than one place up. It also happens after a removal.

**4. In a narrow window, a double click in the recipes opens the product above.**

- Input: in the example's recipes, in a window 570 pixels wide, double-click Chocolat chaud's ground cocoa. Type 8, and press Enter.
- Right answer: the cell that was clicked opens, and no other recipe changes.
- What it did: the grid moved down a row between the two clicks, and Blanc vanille got 8% ground cocoa, with no message. With a product called "Lait des Alpes aux noisettes 100 g", the grid moves like that from 560 to 680 pixels.

**5. An entry is ignored if it puts back a figure that another tab has just changed.**

- Input: in the example, open Noir 72%'s January with Enter. In a second tab, make that sale 9999. Back in the first, type 3600 over the open cell, and press Enter.
- Right answer: 3’600 kg, since that was entered last, or else a message that it wasn't kept.
- What it did: the sale stayed 9’999 kg, with no message.

### For the owner to decide

Each of these was seen. They may be meant, but could hurt a user.

- **A paste by name drops its thirteenth number unchecked,** as the year's total. If the sheet has an article number after the name, that becomes January's sale, each month lands one late, and December is lost. The page says only "Pasted 1 row by name".
- **A yield or the life counts only after Enter, or on leaving its field,** though the page says that the plan is saved "as you type". A reload before that loses it. In the example, enter a life of 12 and press Ctrl+Z: the field reads 6, while the answers still say that no month is overdrawn.
- **Buying more can lower what may carry the claim, by a lot.** In one month, buy 32 kg of butter. Sell 100 kg of a product with 10% ground cocoa and 32% butter, and then 400 kg of one with 8% butter. 400 kg may carry the claim, but only 100 kg once 10 kg of ground cocoa is bought too. README.md warns of this, and the page doesn't.
- **Long names can't be told apart in the monthly plan.** At 1280 pixels, "Tablette Grand Cru Noir 72% 100 g" and its 85% twin both read "Tablette Grand Cru Noir …", until one of their months is picked.
- **A new product's name isn't selected,** so typing Truffes after "Add a product" gives "Product 6Truffes".
