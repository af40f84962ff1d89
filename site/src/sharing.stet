// Passes a plan to the other parent's device in a link. The plan is after the link's #, which a
// browser doesn't send to any server.
import browser
import codec
import json
import router
import widgets/dialog
import widgets/toasts
import ./rules/plan { Plan, read_plan }
import ./state

const prefix = "plan="

pub fn copy_link() {
  path = router.url.cut('#').0.cut('?').0
  link = "{window.origin}{path}#{prefix}{codec.base64_url(json.encode(state.current))}"
  copy_text(link, "The link was copied. Anyone who has it can see the plan as it is now.")
}

pub action copy_text(text: Text, confirmation: Text) {
  queue if running

  if await Clipboard.write(text) {
    toasts.show(confirmation, kind: :success)
  } else {
    toasts.show("This browser wouldn’t copy it.", kind: :error)
  }
}

// Opens the plan that's in the address, if there is one. It asks first if that would lose another.
pub view LinkOpener() {
  var offered: Plan? = none

  task read_link {
    restart on router.fragment()

    @offered = none
    fragment = router.fragment()
    match decode(fragment.strip_prefix(prefix) else return) {
      some(plan) if state.is_saved and (state.is_unreadable or state.current != plan) =>
        @offered = plan
      some(plan) => accept(plan)
      none => {
        toasts.show("That link doesn’t hold a whole plan. Ask for it again.", kind: :error)
        forget_link()
      }
    }
  }

  // This isn't `dialog.confirm`, whose question goes at once if the link is pasted into an open
  // tab.
  if @offered is some(plan) {
    <dialog.AlertDialog class="confirm" aria-labelledby="link-title" on.close={forget_link()}>
      <h2 id="link-title">"Open the plan in this link?"</h2>
      <p>"It replaces the plan that’s saved in this browser."</p>
      <div class="confirm-buttons">
        <button on.click={forget_link()}>"Keep mine"</button>
        <button class="primary" on.click={accept(plan)}>"Open it"</button>
      </div>
    </dialog.AlertDialog>
  }
}

fn decode(encoded: Str) -> Plan? {
  bytes = try codec.from_base64_exact(encoded, codec.base64_url_safe)
  read_plan(try bytes.utf8())
}

fn accept(plan: Plan) {
  state.replace_with(plan)
  forget_link()
}

// Otherwise a reload would open the link again, over any later changes.
fn forget_link() { router.replace("?step=leave") }
