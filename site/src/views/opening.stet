// What shows while a floor is checked on its way to being played, and if it can't be.
import widgets/dialog
import ../floors

pub view Opening() {
  if floors.being_checked is some(request) {
    <dialog.AlertDialog
      class="checking"
      aria-label="Checking the floor"
      on.close={floors.give_up()}
    >
      <p role="status">
        <span class="spinner"></span>"Checking " <bdi>{request.design().name}</bdi>
      </p>
      <button on.click={floors.give_up()}>"Cancel"</button>
    </dialog.AlertDialog>
  } else if floors.problem is some(problem) {
    <dialog.AlertDialog aria-labelledby="problem" on.close={floors.give_up()}>
      <div id="problem">
        <h2>"That floor can't be opened"</h2>
        <p class="problem">{problem}</p>
      </div>
      <button class="primary" on.click={floors.give_up()}>"OK"</button>
    </dialog.AlertDialog>
  }
}
