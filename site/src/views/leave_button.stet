import icons { Icon }
import ../game

// Leaves an inquiry, between its heats or from its finding.
pub view LeaveButton() {
  <button class="leave" disabled={game.is_racing} on.click={game.leave_inquiry()}>
    <Icon name={icons.arrow_left}/>"Back to the verdict"
  </button>
}
