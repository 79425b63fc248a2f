// What the goat has eaten, and what the gardener makes of it.
import ./game
import ./meter { Ribbon }
import ./pasture
import ./rules/homemade { is_good_enough_to_send, least_to_send }
import ./rules/report { Report, Rosette, Targets }
import ./words { no_score }

type Ruling { headline: Text, remark: Text, won: Rosette? = none, footnote: Text? = none }

pub view Verdict() {
  <div class="verdict" role="status">
    if pasture.phase == :done {
      ruling = ruling_on(pasture.tally, game.level.challenge()?.targets, game.is_borrowed)
      if ruling.won is some(rosette) { <span class="prize"><Ribbon rosette={rosette}/></span> }
      <div>
        <h3>{ruling.headline}</h3>
        <p>{ruling.remark}</p>
        if ruling.footnote is some(footnote) { <p class="unscored">{footnote}</p> }
      </div>
    } else {
      <div><h3>"Munch, munch…"</h3><p>"She won't stop while there's anything in reach."</p></div>
    }
  </div>
}

// My Garden has no targets, so a plan there is judged by whether it can be sent.
fn ruling_on(tally: Report, targets: Targets?, is_borrowed: Bool) -> Ruling {
  match (targets, is_borrowed) {
    (none, false) => fitness(tally)
    (none, true) => Ruling { ..fitness(tally), footnote: no_score }
    (some(_), _) if tally.tulips_lost() > 0 =>
      lost_tulips("There's no rosette unless she leaves every one standing.")
    (some(it), false) => award(tally, it)
    (some(it), true) => would_be_award(tally, it)
  }
}

fn lost_tulips(remark: Str) -> Ruling { Ruling { headline: "Oh no, the tulips!", remark } }

fn award(tally: Report, targets: Targets) -> Ruling {
  won = tally.rosette(targets)
  headline = won.map(it => "{it.title} rosette!") else "Still rather shaggy"
  remark = match targets.shortfall_at(tally.percent_mown()) {
    some(short) => "Another {short.percent}% would win {short.rosette.name}."
    none => "The gardener is thinking of selling the mower."
  }

  Ruling { headline, remark, won }
}

fn would_be_award(tally: Report, targets: Targets) -> Ruling {
  prize = tally.rosette(targets)?.name else "no rosette"
  remark = "It would win {prize}. Move the stake or a fence to make it yours."
  Ruling { headline: "A borrowed plan", remark }
}

fn fitness(tally: Report) -> Ruling {
  if is_good_enough_to_send(tally) {
    Ruling {
      headline: "Ready to send",
      remark: "Copy a link, and see whether a friend can match it.",
    }
  } else if tally.tulips_lost() > 0 {
    lost_tulips("It can't be sent unless she leaves every one standing.")
  } else {
    short = least_to_send - tally.percent_mown()
    Ruling {
      headline: "Still rather shaggy",
      remark: "Another {short}% would make it fit to send.",
    }
  }
}

pub view Damage() {
  tally = pasture.tally

  <div class="damage">
    <p id="tufts">
      <b>{tally.tufts_eaten.with_commas()}</b> " eaten + "
      <b>{tally.tufts_standing.with_commas()}</b> " standing = "
      <b>{tally.tufts().with_commas()}</b> " tufts"
    </p>
    <p class="caption" id="lost">
      "Flowers lost "
      <b>
        if tally.losses.is_empty() { "None" } else { "{tally.tulips_lost()}" }
      </b>
    </p>
    // The list waits for the end, or it would push the Skip button out from under the pointer.
    <ul class="losses" hidden={pasture.phase != :done}>
      for loss in tally.losses {
        <li>
          <svg viewBox="-12 -42 24 26" aria-hidden="true">
            <path d="M0-18Q-11-19-9-38L-4-33L0-40L4-33L9-38Q11-19 0-18Z" fill={loss.variety.color}/>
          </svg>
          <span>"{loss.variety.title} "</span>
          "{loss.lost} of {loss.planted}"
        </li>
      }
    </ul>
  </div>
}
