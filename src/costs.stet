// Works out and words a request's cost, which is the share of orders that it removes.

// The number of orders without a request, and with it.
pub type Cost { pub readonly before: Int, pub readonly after: Int }
  // No request seems to add orders, or to remove more than there are.
  claim 0 <= @after <= @before and @before > 0

pub fn Cost.new(before: Int, after: Int) -> Cost {
  proved require 0 <= after <= before and before > 0

  Cost { before, after }
}

pub fn Cost.text(self) -> Text {
  share = percent_removed(@before, @after).pad_start(6)
  "costs {share}, leaving {@after.with_commas()} of {@before.with_noun("order")}"
}

// A share of the orders. Rounding never makes a request look free, or look as if it left nothing.
type Share = nothing | hardly_any | tenths(of_a_percent: Int) | nearly_all | all

fn share_removed(before: Int, after: Int) -> Share {
  require 0 <= after <= before, before > 0
  claim (result is :nothing) == (after == before) and (result is :all) == (after == 0)
  claim if result is :tenths(tenths) { 0 < tenths < 1000 }

  // It's never out by more than half a tenth of a percent.
  claim match result {
    :hardly_any => 2000 * (before - after) <= before
    :tenths(tenths) =>
      (2 * tenths - 1) * before <= 2000 * (before - after) <= (2 * tenths + 1) * before
    :nearly_all => 2000 * after <= before
    :nothing | :all => true
  }

  if after == before { return :nothing }
  if after == 0 { return :all }
  tenths = (before - after).mul_div(1000, before, :half_even) else never
  match tenths {
    0 => :hardly_any
    1000 => :nearly_all
    else => :tenths(tenths)
  }
}

fn percent_removed(before: Int, after: Int) -> Text {
  require 0 <= after <= before, before > 0
  claim (result == "0%") == (after == before) and (result == "100%") == (after == 0)

  match share_removed(before, after) {
    :nothing => "0%"
    :hardly_any => "<0.1%"
    :tenths(tenths) => "{tenths / 10}.{tenths % 10}%"
    :nearly_all => ">99.9%"
    :all => "100%"
  }
}

expect percent_removed(8, 8) == "0%" and percent_removed(8, 0) == "100%"
expect percent_removed(8, 1) == "87.5%" and percent_removed(3, 1) == "66.7%"
expect percent_removed(20_922_789_888_000, 1) == ">99.9%"
expect percent_removed(20_922_789_888_000, 20_922_789_887_999) == "<0.1%"
