import ./geometry { Point }
import ./lawn { Kind, Plant }
import ./tether { Tether }

const targets = Targets { bronze: 33, silver: 34, gold: 66 }

// The plants stand in a row, a meter apart.
fn graze_row(rope: Int) -> Report {
  kinds: List<Kind> = [
    :tuft, :tuft, :tulip(:ballerina), :tulip(:red_emperor), :tulip(:ballerina), :tuft,
  ]
  plants = List.filled_by(kinds.size, i => Plant { at: Point(1000 + i * 1000, 0), kind: kinds[i] })
  Report(Lawn.grazed(Tether(Point(0, 0), rope, []), plants))
}

test "a rosette is won by meeting its target exactly" {
  expect graze_row(500).rosette(targets) is none
  expect graze_row(1000).rosette(targets) == :bronze
  expect graze_row(2000).rosette(targets) == :gold
}

test "lost tulips are listed by variety, don't count as lawn, and cost the rosette" {
  report = graze_row(4000)
  expect report.percent_mown() == 66 and report.rosette(targets) is none
  expect report.losses == [
    Loss { variety: :red_emperor, lost: 1, planted: 1 },
    Loss { variety: :ballerina, lost: 1, planted: 2 },
  ]
}
