// A bar for each month of the plan: its sales above, and its bean credit below.
import ../rules/amounts { Kg }
import ../rules/month { Month }
import ../store
import ../wording { kg, long_month, short_name }

pub view Timeline(on.pick: Size) {
  live months = store.balance.months
  live most_sales = @months.map(month => month.planned()).max() else 0
  live most_beans =
    @months.map(month => month.beans.total.closing + month.beans.total.expired).max() else 0

  <section class="panel timeline" class.long={@months.size > 36} aria-label="Month by month">
    <header>
      <h2>"Planned sales"</h2>
      <span class="key claimed">"May carry the claim"</span>
      <span class="key short">"Overdrawn"</span>
      <small>"up to {kg(@most_sales)}"</small>
    </header>
    <header>
      <h2>"Bean credit"</h2>
      <span class="key left">"Left at month's end"</span>
      <span class="key expired">"Expires"</span>
      <small>"up to {kg(@most_beans)}"</small>
    </header>
    <div class="months">
      for m, month in @months key m {
        // The grid has all of this for the keyboard, so Tab doesn't stop at each month.
        <button
          class="plain month"
          class.january={m % 12 == 0}
          tabindex="-1"
          aria-label={long_month(store.plan.date_of(m))}
          data-tip={describe(m, month)}
          on.click={on.pick(m)}
        >
          <span class="bars">
            <span class="claimed" style.height="{scaled(month.claimed(), @most_sales)}%"></span>
            <span
              class="short"
              style.height="{scaled(month.overdrawn(), @most_sales)}%"
              class.some={month.is_overdrawn()}
            ></span>
          </span>
          <span class="bars">
            <span
              class="left"
              style.height="{scaled(month.beans.total.closing, @most_beans)}%"
            ></span>
            <span
              class="expired"
              style.height="{scaled(month.beans.total.expired, @most_beans)}%"
            ></span>
          </span>
          <span class="initial">{short_name(m % 12).first_bytes(1)}</span>
          if m % 12 == 0 { <span class="year">"{store.plan.date_of(m).year}"</span> }
        </button>
      }
    </div>
  </section>
}

// A weight as a percentage of the tallest bar's.
fn scaled(weight: Kg, tallest: Kg) -> F64 {
  if tallest == 0 { 0.0 } else { (F64(weight) / F64(tallest) * 1000.0).round() / 10.0 }
}

fn describe(m: Size, month: Month) -> Text {
  beans = month.beans.total
  sales = "{kg(month.claimed())} of {kg(month.planned())} may carry the claim"
  expiry = if beans.expired > 0 { ", after {kg(beans.expired)} expires" } else { "" }
  "{long_month(store.plan.date_of(m))}: {sales}. {kg(beans.closing)} of bean credit is left{expiry}."
}
