// Every sale that would overdraw the balance, and the purchases that would cover them all.
import fields
import icons { Icon }
import time { YearMonth }
import extra/data_table
import ../rules/amounts { Kg }
import ../store
import ../wording { long_month }
import ./figures { Amount }
import ./plan_grid

data Overdraft {
  month: Size,
  date: YearMonth,
  position: Size,
  product: Text,
  planned: Kg,
  claimed: Kg,
  overdrawn: Kg,
}

Overdraft is fields.Fields

data TopUp { date: YearMonth, extra: Kg }
TopUp is fields.Fields

live overdrafts = find_overdrafts()
pub live count = @overdrafts.size

fn find_overdrafts() -> List<Overdraft> {
  var found = List<Overdraft>()
  for month, books in store.balance.months {
    for position, sale in books.sales {
      if sale.overdrawn() == 0 { continue }
      found.push(Overdraft {
        month,
        date: store.plan.date_of(month),
        position,
        product: copy store.plan.products[position].name,
        planned: sale.order.planned,
        claimed: sale.claimed,
        overdrawn: sale.overdrawn(),
      })
    }
  }

  found
}

fn find_top_ups() -> List<TopUp> {
  var found = List<TopUp>()
  for month, extra in store.balance.top_ups {
    if extra > 0 { found.push(TopUp { date: store.plan.date_of(month), extra }) }
  }

  found
}

pub view Overdrafts() {
  if @overdrafts.is_empty() {
    <p class="empty"><Icon name={icons.badge_check}/>"No sale overdraws the balance."</p>
  } else {
    <div class="sides"><OverdrawnSales/><TopUps/></div>
  }
}

view OverdrawnSales() {
  live columns = [
    data_table.column("product", "Product"),
    data_table.column("date", "Month"),
    data_table.column("planned", "Planned kg"),
    data_table.column("claimed", "May carry the claim"),
    data_table.column("overdrawn", "Overdrawn kg"),
  ]
  live table = data_table.table(
    @overdrafts,
    row => "{row.date} {row.product}",
    @columns,
    default_sort: "date",
    is_paged: false,
  )

  <section>
    <h2>"Sales that would overdraw the balance"</h2>
    <p class="hint">"The overdrawn kilograms can still be sold, but not with the claim."</p>
    <data_table.Table table={@table} label="Overdrawn sales" class="report sales">
      view cell(row, field) {
        match field {
          "product" => <button
            class="link"
            aria-label="{row.product}, {long_month(row.date)}"
            on.click={plan_grid.go_to(row.month, product: row.position)}
          >
            {row.product}
          </button>
          "date" => "{long_month(row.date)}"
          "planned" => <Amount kg={row.planned}/>
          "claimed" => <Amount kg={row.claimed}/>
          else => <span class="overdrawn"><Amount kg={row.overdrawn}/></span>
        }
      }
    </data_table.Table>
  </section>
}

view TopUps() {
  live rows = find_top_ups()
  live columns = [data_table.column("date", "Month"), data_table.column("extra", "Extra kg")]
  live table =
    data_table.table(@rows, row => "{row.date}", @columns, default_sort: "date", is_paged: false)

  <section>
    <h2>"Beans to close the gap"</h2>
    <p class="hint">"Each is bought as late as it can be."</p>
    <data_table.Table table={@table} label="Extra purchases" cards={false} class="report top-ups">
      view cell(row, field) {
        if field == "date" { "{long_month(row.date)}" } else { <Amount kg={row.extra}/> }
      }
    </data_table.Table>
  </section>
}
