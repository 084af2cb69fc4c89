// How scores are drawn, for relatives and for staff.
import icons { Icon }
import ../../share/scores { Score, Verdict }

// One pip for each comparison shows how much a score rests on, which a percentage would hide.
pub view ScorePips(score: Score) {
  <div class="pips" aria-hidden="true">
    for i in 0..score.compared() { <span class.hit={i < score.matched}></span> }
  </div>
}

pub view VerdictIcon(verdict: Verdict) {
  match verdict {
    :matched => <Icon name={icons.circle_check} class="success"/>
    :missed => <Icon name={icons.circle_x} class="muted"/>
    :not_counted => {}
  }
}
