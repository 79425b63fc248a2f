// The gardens, links and words that several page tests share.

// This is how the picture describes My Garden before it's changed.
pub const one_bed =
  "The stake is at (2.00, 4.00). A Red Emperor bed of radius 0.8 m is at (5.00, 4.00)."

// landscaper.tests lays this out by hand, and mows 49% of it.
pub const yard = "2,red_emperor-5000-4000-800,white_dream-8500-6500-500,wall-3500-2000-3500-6000,shed-7000-1000-9000-2500"
pub const yard_link = "/#friend:{yard}:4200-2000-4000"
pub const other_link = "/#friend:2,red_emperor-2000-4000-800:4000-7000-4000"

pub const peek = "Show the gardener's plan"
pub const no_score = "Borrowed plan: no score is kept."
pub const usual_hint = "Drag across the grass to draw a fence, or click it to set the stake there."
