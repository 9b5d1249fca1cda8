# Reviews

## 2027-01-09, of commit 301132e

I tried the released page in Chromium, with real keys, clicks and clipboard.

- **The rules.** 96 random two-year plans agreed with a model of my own on the claimed total, the first overdrawn month, stranded powder, the room for more and the second year's ledger. In whole kilograms that ledger and the CSV added up, and stayed within 1 kg. Closing the gap closed it, and removing the first year and adding it again left the second year's ledger alone.
- **Entries.** Odd numbers and names, pastes by name and position, double clicks, Undo, and two tabs.
- **Saved work.** Old, cut and altered files, a saved plan that can't be read, and full storage.
- **Size.** The largest plan answered an entry in under half a second. No figure was cut short from 320 to 1920 pixels, at the usual size of text.

I found no fault in the balance, and two bugs in entering figures.

### Bugs

**1. A column of weights that's pasted into an open cell becomes one huge weight.**

- Input: in the example, double-click July 2027 of "Beans bought". Paste two spreadsheet cells, 500 above 200 (`500\r\n200\r\n`), and press Enter. Opening the cell with Enter or F2 does the same.
- Right answer: 500 kg of beans and 200 kg of ground cocoa, as when the cell is only selected, or else a refusal, as two cells side by side get. README.md says that a paste lands by position, and that a spreadsheet's number is read at its true size or refused. October 2027 stays overdrawn, with a gap of 21’428.7 kg.
- What it did: the cell read `500 200`, and was saved as 500’200 kg of beans, with no message. The page then said that no month is overdrawn, and that all 386’300 kg may carry the claim. Sales and the opening balance do it too: 50, 200 and 300 opened a plan with 50’200’300 kg.

**2. A refused entry is dropped unannounced if the next click opens another cell.**

- Input: in the example's recipes, type 62.25 over Noir 72%'s ground cocoa, and click "Add a product". Or in the monthly plan, type 9,000 over its January, and double-click its February.
- Right answer: a message, there long enough to read, that the entry wasn't kept. README.md says "If you leave an entry that was refused, the page says that it doesn't count", and a single click on another cell gets one.
- What it did: the old 62% or 3’600 kg stayed in force, and the page was left with no message. One showed only during the click, for under 0.3 s, so the person never learns that the entry was refused.

### For the owner to decide

Each of these was seen. They may be meant, but could hurt a user.

- **Arrow keys don't end an entry,** though the page's help says "Move with the arrow keys, and type over a cell". Typing 500, Down, 200 and Enter, as in a spreadsheet, saves 500’200 kg in the first cell.
- **Processing only on need can ask for beans that earlier pressing would save.** Take yields of 80%, 40% and 50% and a life of 3 months. Buy 100 kg of beans in January and 32 kg of butter in March, and sell 100 kg of a product with 32% butter in both March and April. March spends the newer butter while the beans expire, so April is overdrawn and 100 kg of beans are asked for. Pressing January's beans in March would cover both. Should the brief's "oldest going first" hold across the accounts?
- **Whole kilograms aren't always the nearest,** as the ticket asks, so that columns add up: 101.5 kg roasted can read 101. In my random plans, 18% of the columns had such a weight.
- **A sale within the room that's shown can overdraw a month.** With the terms above and 100.2 kg of beans in January, sell 100 kg with 32% butter in February. A product with 40% powder, served first, has room for 15 kg in January, but 10.1 kg of it overdraws February by 0.4 kg.
- **Recipes that are pasted in another order, and spelled a little differently, swap sales.** In the example, pasting "Lait des alpes" and "Noir 72 %" with their recipes over the first two rows gives each the other's sales. The page says only "Changed 6 cells".
- **The warning that the plan isn't being saved is only at the top of the page.** With storage full and a window of 1280 by 720, it's out of view of someone who's typing in the grid.
