// A small plan that the tests share, with its books worked out by hand.
//
// Roasting gives 80%, pressing gives 40% butter and 50% powder, and credits last for three months.
// So 100 kg of Dark take 100 kg of beans and leave 10 kg of powder, and 100 kg of White take 100 kg
// of beans and leave 40 kg of powder. 100 kg of Drink take 25 kg of powder.
//
//              Jan   Feb   Mar   Apr   May   Dec   Jan 2028
//   Bought    1000   400                     500
//   Dark       200         300   250         100
//   White            100         200   100          150
//   Drink                  120
//
// By the end of March, January's beans have 400 kg left to expire, and its powder 20 + 40 + 30 - 30
// = 60 kg. April has February's 400 kg, so White is 50 kg short, and 25 + 60 = 85 kg of powder
// expire. May has nothing, so White is 100 kg short. December's purchase has 250 kg left and
// 10 + 60 = 70 kg of powder, which expire in February 2028.
import ./rules/month { Terms }
import ./rules/plan { Plan }
import ./rules/processing { Yields }
import ./rules/sales { Recipe }

pub fn sample_plan() -> Plan {
  var plan = Plan.blank(2027)
  plan.add_year_after()
  plan.terms = Terms { yields: Yields { ground: 80, butter: 40, powder: 50 }, life: 3 }
  plan.add_product("Dark", Recipe { ground: 60, butter: 8 })
  plan.add_product("White", Recipe { butter: 32 })
  plan.add_product("Drink", Recipe { powder: 25 })

  plan.set_purchase(0, 1000, :beans)
  plan.set_purchase(1, 400, :beans)
  plan.set_purchase(11, 500, :beans)
  plan.set_sale(0, 0, 200)
  plan.set_sale(0, 2, 300)
  plan.set_sale(0, 3, 250)
  plan.set_sale(0, 11, 100)
  plan.set_sale(1, 1, 100)
  plan.set_sale(1, 3, 200)
  plan.set_sale(1, 4, 100)
  plan.set_sale(1, 12, 150)
  plan.set_sale(2, 2, 120)
  plan
}

// The sample, with 100 kg of beans from December 2026, 30 kg of butter from November, and 20 kg of
// powder from October, which has expired.
pub fn sample_with_opening() -> Plan {
  var plan = sample_plan()
  expect plan.set_opening(plan.date_of(-1), 100, :beans)
  expect plan.set_opening(plan.date_of(-2), 30, :butter)
  expect plan.set_opening(plan.date_of(-3), 20, :powder)
  plan
}

// A plan in which every credit is opened with, bought, used and left unused.
pub fn sample_with_everything() -> Plan {
  var plan = sample_with_opening()
  expect plan.set_opening(plan.date_of(-1), 10, :ground)
  expect plan.set_opening(plan.date_of(-1), 5, :powder)
  plan.set_purchase(4, 200, :ground)
  plan.set_purchase(7, 40, :butter)
  plan.set_purchase(7, 7, :powder)
  plan.set_purchase(23, 70, :beans)
  plan
}

// The sample, as the page saved it when only beans could be bought.
pub const sample_saved_first =
  `{"first_year":2027,"purchases":[1000.0,400.0,0.0,0.0,0.0,0.0,0.0,0.0,0.0,0.0,0.0,500.0,0.0`
    + `,0.0,0.0,0.0,0.0,0.0,0.0,0.0,0.0,0.0,0.0,0.0],"products":[{"name":"Dark","recipe":{"ground`
    + `":60.0,"butter":8.0,"powder":0.0},"sales":[200.0,0.0,300.0,250.0,0.0,0.0,0.0,0.0,0.0,0.0,0`
    + `.0,100.0,0.0,0.0,0.0,0.0,0.0,0.0,0.0,0.0,0.0,0.0,0.0,0.0]},{"name":"White","recipe":{"grou`
    + `nd":0.0,"butter":32.0,"powder":0.0},"sales":[0.0,100.0,0.0,200.0,100.0,0.0,0.0,0.0,0.0,0.0`
    + `,0.0,0.0,150.0,0.0,0.0,0.0,0.0,0.0,0.0,0.0,0.0,0.0,0.0,0.0]},{"name":"Drink","recipe":{"gr`
    + `ound":0.0,"butter":0.0,"powder":25.0},"sales":[0.0,0.0,120.0,0.0,0.0,0.0,0.0,0.0,0.0,0.0,0`
    + `.0,0.0,0.0,0.0,0.0,0.0,0.0,0.0,0.0,0.0,0.0,0.0,0.0,0.0]}],"terms":{"yields":{"ground":80.0`
    + `,"butter":40.0,"powder":50.0},"life":3}}`
