// What the goat has eaten, and what the gardener makes of it.
import ./game
import ./meter { Ribbon }
import ./pasture
import ./rules/homemade { is_good_enough_to_send, least_to_send }
import ./rules/report { Report, Targets }
import ./words { no_score }

pub view Verdict() {
  tally = pasture.tally

  <div class="verdict" role="status">
    if pasture.phase == :done {
      if not game.is_borrowed and pasture.rosette is some(rosette) {
        <span class="prize"><Ribbon rosette={rosette}/></span>
      }
      (headline, remark) = if game.level.challenge()?.targets is some(targets) {
        judgment(tally, targets, game.is_borrowed)
      } else {
        fitness(tally)
      }
      <div>
        <h3>{headline}</h3>
        <p>{remark}</p>
        if game.is_borrowed and game.level.kind is :mine(_) {
          <p class="unscored">{no_score}</p>
        }
      </div>
    } else {
      <div><h3>"Munch, munch…"</h3><p>"She won't stop while there's anything in reach."</p></div>
    }
  </div>
}

fn judgment(tally: Report, targets: Targets, is_borrowed: Bool) -> (Text, Text) {
  if tally.tulips_lost() > 0 {
    return ("Oh no, the tulips!", "There's no rosette unless she leaves every one standing.")
  }

  if is_borrowed {
    prize = tally.rosette(targets)?.name else "no rosette"
    return ("A borrowed plan", "It would win {prize}. Move the stake or a fence to make it yours.")
  }

  headline = tally.rosette(targets).map(won => "{won.title} rosette!") else "Still rather shaggy"
  remark = match targets.shortfall_at(tally.percent_mown()) {
    some(short) => "Another {short.percent}% would win {short.rosette.name}."
    none => "The gardener is thinking of selling the mower."
  }

  (headline, remark)
}

// My Garden has no rosettes, so a plan there is judged by whether it can be sent.
fn fitness(tally: Report) -> (Text, Text) {
  if is_good_enough_to_send(tally) {
    ("Ready to send", "Copy a link, and see whether a friend can match it.")
  } else if tally.tulips_lost() > 0 {
    ("Oh no, the tulips!", "It can't be sent unless she leaves every one standing.")
  } else {
    short = least_to_send - tally.percent_mown()
    ("Still rather shaggy", "Another {short}% would make it fit to send.")
  }
}

pub view Damage() {
  tally = pasture.tally

  <div class="damage">
    <p id="tufts">
      <b>{tally.tufts_eaten.with_commas()}</b> " eaten + "
      <b>{tally.tufts_standing.with_commas()}</b> " standing = "
      <b>{tally.tufts().with_commas()}</b> " tufts"
    </p>
    <p class="caption" id="lost">
      "Flowers lost "
      <b>
        if tally.losses.is_empty() { "None" } else { "{tally.tulips_lost()}" }
      </b>
    </p>
    // The list waits for the end, or it would push the Skip button out from under the pointer.
    <ul class="losses" hidden={pasture.phase != :done}>
      for loss in tally.losses {
        <li>
          <svg viewBox="-12 -42 24 26" aria-hidden="true">
            <path d="M0-18Q-11-19-9-38L-4-33L0-40L4-33L9-38Q11-19 0-18Z" fill={loss.variety.color}/>
          </svg>
          <span>"{loss.variety.title} "</span>
          "{loss.lost} of {loss.planted}"
        </li>
      }
    </ul>
  </div>
}
