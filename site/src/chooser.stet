// The row of gardens, each with the best rosette won there.
import ./game
import ./meter { Ribbon }
import ./pasture
import ./scores

pub view Chooser() {
  <nav aria-label="Gardens">
    for i, level in game.row key level.id() {
      rosette = level.challenge()?.targets.rosette_for(scores.best_in(level) else 0)
      label = if rosette is some(won) { "{level.title}, {won.name}" } else { level.title }
      <button
        aria-label={label}
        data-tip={label}
        aria-pressed={level.id() == game.level.id()}
        on.click={pasture.move_to(level)}
      >
        "{i + 1}"
        if rosette is some(won) { <span><Ribbon rosette={won}/></span> }
      </button>
    }
  </nav>
}
