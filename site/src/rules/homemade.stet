// The gardens that players lay out.
import ./layout { Layout }
import ./levels { Level }
import ./report { Report }

pub const my_id = "mine"
pub const least_to_send = 10

pub fn my_garden(layout: Layout) -> Level {
  Level {
    id: my_id,
    title: "My Garden",
    advice: "Lay out a garden of your own, find a good plan, and send a friend the link.",
    garden: layout.garden(),
    fence_allowance: layout.fence_allowance,
    opening_plan: layout.opening_plan(),
    targets: none,
    gardeners_plan: none,
    maker: :player(layout),
  }
}

pub fn is_good_enough_to_send(report: Report) -> Bool {
  claim result == (report.losses.is_empty() and report.percent_mown() >= 10)

  report.tulips_lost() == 0 and report.percent_mown() >= least_to_send
}
