// The owner's plan, which is kept in the browser.
import storage
import ../rules/plan { example }
import ../wording

live store = storage.slot("home-battery-hours", example())

pub live plan = @store.value
pub live home = @plan.home

pub fn money(pennies: Int) -> Text { wording.money(pennies, @plan.currency) }
pub fn price(thousandths: Int) -> Text { wording.price(thousandths, @plan.currency) }
