// The rules, in the words of the people who use the page.
import widgets/dialog { Dialog }

pub view Guide(on.close) {
  <Dialog class="guide" aria-label="How the balance works" on.close={on.close()}>
    <h2 tabindex="-1" autofocus>"How the balance works"</h2>
    <p>
      "Certified and ordinary beans get mixed in the factory. So the claim doesn't follow the beans "
      "themselves, but the credit that buying them earns."
    </p>
    <dl>
      <Rule title="Earning">
        "Each kilogram of certified beans, ground cocoa, butter or powder earns a kilogram of that "
        "credit, in the month that it's bought."
      </Rule>
      <Rule title="Opening balance">
        "Credit from before the plan counts from its own month of purchase. Removing the first year "
        "makes its closing credit the opening balance."
      </Rule>
      <Rule title="Processing">
        "For what a sale lacks, bean credit is roasted into ground cocoa, and that is pressed into "
        "butter and powder together. Powder never covers butter, so pressing for butter can strand it."
      </Rule>
      <Rule title="Spending">
        "A credit is spent once, oldest first. A product carries the claim only as far as all its "
        "cocoa is covered. Earlier months are served first, and then the products from the top."
      </Rule>
      <Rule title="Expiry">
        "A credit's life counts the month of its purchase, and goes on through roasting and "
        "pressing. What's unused at the end of its last month expires."
      </Rule>
      <Rule title="Rounding">
        "Weights are kept to 100 g. Yields round down and recipes round up, so rounding never adds to the claim. "
        "The ledger can be shown in whole kilograms. Each weight then goes to the nearest, or the "
        "other way where its column wouldn't add up."
      </Rule>
      <Rule title="Room for more">
        "The room that's shown for a sale is tried at just that weight. Where no beans are spare, "
        "rounding can make a smaller sale cut another one a little, or let a larger one through."
      </Rule>
      <Rule title="Typing">
        "Move with the arrow keys, and type over a cell. An arrow key keeps the entry, but after "
        "Enter or F2, Left and Right move within it. Shift selects a block to copy, paste or "
        "delete. Rows that you paste onto a name go to the rows that they name, from January. "
        "Your plan is saved in this browser, and is never sent anywhere."
      </Rule>
    </dl>
    <p class="hint">
      "This is a planning aid. Your certifier's own ratios and deadlines may differ."
    </p>
    <footer><button class="primary" on.click={on.close()}>"Close"</button></footer>
  </Dialog>
}

view Rule(title: Str, children: view()) {
  <dt>{title}</dt>
  <dd>children()</dd>
}
