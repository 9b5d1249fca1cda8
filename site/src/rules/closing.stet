// Closing the gap, from the plan that the team has to the balance that it then sees.
import ./balance { Balance }
import ./gap { adds_only_beans, is_topped_up, top_ups }
import ./plan { Plan, max_entry }

// The plan that "Add them to the purchases" makes. It's none if a cell couldn't hold its purchase.
pub fn with_gap_closed(plan: Plan) -> Plan? {
  spec extras = top_ups(plan.start(), plan.periods(), plan.terms)
  claim (result is none) == any m, bought in plan.purchases { bought.beans + extras[m] > max_entry }
  claim if result is some(closed) {
    closed.only_adds_beans_to(plan) and every m, bought in closed.purchases {
      bought.beans == plan.purchases[m].beans + extras[m]
    }
  }

  // It buys just as many more beans as the page asked for.
  claim if result is some(closed) {
    every before: Balance {
      if before.is_of(plan) {
        closed.purchases.sum(bought => bought.beans)
          == plan.purchases.sum(bought => bought.beans) + before.beans_short()
      }
    }
  }

  // No month of its balance is overdrawn.
  claim if result is some(closed) {
    every after: Balance {
      if after.is_of(closed) {
        every month in after.months { not month.is_overdrawn() }
      }
    }
  }

  var topped_up = copy plan
  if not topped_up.buy_more(top_ups(plan.start(), plan.periods(), plan.terms)) { return none }
  proof has_the_same_orders(topped_up, plan)
  topped_up
}

// Fewer beans wouldn't do: a plan that leaves out any part of the suggested ones is overdrawn.
// - One that moves beans to another month isn't covered. closing.tests has one that saves 200 g.
pub proof fn fewer_beans_wont_do(plan: Plan, balance: Balance, other: Plan, after: Balance) {
  require balance.is_of(plan) and other.only_adds_beans_to(plan) and after.is_of(other)
  require every m, bought in other.purchases {
    bought.beans <= plan.purchases[m].beans + balance.top_ups[m]
  }

  require any m, bought in other.purchases {
    bought.beans < plan.purchases[m].beans + balance.top_ups[m]
  }

  claim after.first_overdrawn() is not none

  if after.first_overdrawn() is none {
    prove every m in 0..plan.purchases.size {
      other.purchases[m].beans == plan.purchases[m].beans + balance.top_ups[m]
    } by {
      needs_every_top_up(plan, balance, other, after, m)
    }
  }
}

// Once the earlier months buy what's suggested, a month is overdrawn just if it buys less than is
// suggested for it, whatever is bought later.
pub proof fn needs_every_top_up(plan: Plan, balance: Balance, other: Plan, after: Balance, m: Int) {
  require balance.is_of(plan) and other.only_adds_beans_to(plan) and after.is_of(other)
  require 0 <= m < plan.purchases.size
  require every i in 0..m {
    other.purchases[i].beans == plan.purchases[i].beans + balance.top_ups[i]
  }

  claim after.months[m].is_overdrawn()
    == (other.purchases[m].beans < plan.purchases[m].beans + balance.top_ups[m])

  has_the_same_orders(other, plan)
  prove is_topped_up(other.periods(), plan.periods(), balance.top_ups, m)
}

// The answers at the top agree: beans are first asked for in the first overdrawn month, and none
// are if there isn't one.
pub proof fn asks_for_beans_only_if_overdrawn(plan: Plan, balance: Balance) {
  require balance.is_of(plan)
  claim balance.top_ups.find_where(extra => extra > 0) == balance.first_overdrawn()
  claim (balance.beans_short() == 0) == (balance.first_overdrawn() is none)

  prove every m in 0..plan.purchases.size {
    if every i in 0..m { balance.top_ups[i] == 0 } {
      balance.months[m].is_overdrawn() == (balance.top_ups[m] > 0)
    }
  } by {
    needs_every_top_up(plan, balance, plan, balance, m)
  }
}

proof fn has_the_same_orders(other: Plan, plan: Plan) {
  require other.only_adds_beans_to(plan)
  claim adds_only_beans(other.periods(), plan.periods())
  claim identical(other.start(), plan.start())
}
