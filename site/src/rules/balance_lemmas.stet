// The steps of the proofs in balance.stet.
part of balance

// The sales add up to the same, month by month or product by product.
proof fn has_every_sale(months: [Month], plan: Plan) {
  require ledger.is_ledger(months, plan.start(), plan.periods(), plan.terms)
  claim planned_in(months) == plan.products.sum(product => product.sales.sum())

  adds_up_to(months, plan.products, months.size)
}

proof fn adds_up_to(months: [Month], products: [Product], end: Int) {
  require 0 <= end <= months.size
    and every product in products { product.sales.size == months.size }
  require every m, month in months {
    month.sales.size == products.size
      and every p, sale in month.sales { sale.order.planned == products[p].sales[m] }
  }

  claim planned_in(months[..end]) == products.sum(product => product.sales[..end].sum())

  if end > 0 { adds_up_to(months, products, end - 1) }
}

// No sale claims more than is planned, so one that's cut short shows in the total.
proof fn cuts_add_up(months: [Month]) {
  spec claimed = months.sum(month => month.sales.sum(sale => sale.claimed))
  claim 0 <= claimed <= planned_in(months)
  claim (claimed == planned_in(months)) == every month in months {
    every sale in month.sales { sale.claimed == sale.order.planned }
  }

  if months.size > 0 {
    cuts_add_up(months[..months.size - 1])
    cuts_in_month_add_up(months[months.size - 1].sales)
  }
}

proof fn cuts_in_month_add_up(sales: [Sale]) {
  spec claimed = sales.sum(sale => sale.claimed)
  spec planned = sales.sum(sale => sale.order.planned)
  claim 0 <= claimed <= planned
  claim (claimed == planned) == every sale in sales { sale.claimed == sale.order.planned }

  if sales.size > 0 { cuts_in_month_add_up(sales[..sales.size - 1]) }
}
