// Her lead over the rival, at the top of the sky.
import icons { Icon }
import ./game
import ./rival
import ./rules/race { lead_over }

live lead = if game.stage is :diving(dive, _) and rival.flight is some(flight) {
  some(lead_over(flight, game.snapshot, dive.ticks))
} else {
  none
}

pub view LeadBadge() {
  shown = @lead else return

  <p
    class="lead"
    class.ahead={shown is :ahead(_)}
    class.behind={shown is :behind(_)}
    class.finished={shown is :rival_finished}
    class.guess={not game.has_scrap and shown is not :rival_finished}
  >
    <Icon
      name={match shown {
        :ahead(_) => icons.chevrons_up
        :level => icons.equal
        :behind(_) => icons.chevrons_down
        :rival_finished => icons.flag
      }}
    />
    {shown.words()}
  </p>
}
