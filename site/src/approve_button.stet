// The curator's approval of the list that's on their screen.
import calls
import icons { Icon }
import router
import widgets/dialog
import ../../share/refusals
import ../../src/disposals
import ../../src/proposal { Proposal }
import ./wording

pub view ApproveButton(list: Proposal, is_provisional: Bool) {
  // The list is redrawn as votes come in, and the curator may not notice. So the first approval
  // after a change is stopped here, even though the server would accept it.
  live decision = calls.deciding_on(list.revision)

  action approve() {
    skip if running

    boxes = list.taken.sum(core => core.boxes)
    is_sure = await dialog.confirm(
      "Dispose of {wording.cores(list.taken.size)}, in {wording.boxes(boxes)}?",
      detail: "Every formation keeps at least one core. This can't be undone.",
      accept: "Approve",
      is_destructive: true,
    )
    if not is_sure { return }

    number = await Server.disposals.approve(@decision.seen) catch error {
      if error.code == "changed_elsewhere" { fail calls.invalid(refusals.list_is_out_of_date) }
      fail error
    }

    router.push("/disposals/{number}")
  }

  <button
    class="primary end"
    disabled={is_provisional or list.taken.is_empty()}
    on.click={approve()}
  >
    <Icon name={icons.stamp}/>"Approve disposal"
  </button>
}
