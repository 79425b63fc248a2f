// How much of the lawn is mown, beside what each rosette takes.
import ./game
import ./pasture
import ./rules/homemade { least_to_send }
import ./rules/report { Rosette }
import ./scores
import ./survey

pub view Meter() {
  percent = pasture.tally.percent_mown()

  <div>
    <p class="caption" id="score">
      <span>
        if pasture.phase == :planning { "Lawn in reach " } else { "Lawn mown " }
      </span>
      if scores.best_in(survey.level) is some(best) { <small>"(best {best}%) "</small> }
      <b>"{percent}%"</b>
    </p>
    <div class="track" class.spoiled={pasture.tally.tulips_lost() > 0}>
      <div class="filled" style.width="{percent}%"></div>
      if game.level.challenge()?.targets is some(targets) {
        for rosette in Rosette.all {
          <i class={rosette.name} style.left="{targets.percent_for(rosette)}%"></i>
        }
      }
    </div>
    if game.level.challenge()?.targets is some(targets) {
      <ul class="targets" aria-label="Rosettes, if no tulip is lost">
        for rosette in Rosette.all {
          <li><Ribbon rosette={rosette}/>"{rosette.title} {targets.percent_for(rosette)}%"</li>
        }
      </ul>
    } else {
      <p class="goal">"To send it, mow {least_to_send}% and spare every tulip."</p>
    }
  </div>
}

pub view Ribbon(rosette: Rosette) {
  <svg class="ribbon {rosette.name}" viewBox="-12 -12 24 32" aria-hidden="true">
    <path class="tails" d="M-6 4L-10 18L-5 16L-2 20L0 10L2 20L5 16L10 18L6 4Z"/>
    for petal in 0..12 {
      <circle class="petal" cx="8" r="3" transform="rotate({petal * 30})"/>
    }
    <circle class="face" r="6.8"/>
  </svg>
}
