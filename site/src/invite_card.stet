// The code and the link that a host hands out.
import browser
import icons { Icon }
import widgets/dialog
import widgets/toasts
import ../../share/terms { why_host_is_barred }
import ../../src/cookoffs { Overview }

pub view InviteCard(cookoff: Overview, code: Str) {
  fn copy_link() {
    link: Text = "{window.origin}/join/{code}"
    if await Clipboard.write(link) {
      toasts.show("Link copied. Send it to your cooks.", kind: :success)
    } else {
      toasts.show("Send your cooks this link: {link}", duration: 0s)
    }
  }

  fn replace_code() {
    is_sure = await dialog.confirm(
      "Replace the code?",
      detail: "The old code and link will stop working. Cooks who have entered stay in.",
      accept: "Replace it",
    )

    if is_sure { await Server.cookoffs.replace_code(cookoff.id) }
  }

  <div class="card stack">
    <p class="eyebrow">"Invite the cooks"</p>
    <p class="code">{code}</p>
    <div class="row">
      <button on.click={await copy_link()}><Icon name={icons.link}/>"Copy link"</button>
      <button class="ghost" on.click={await replace_code()}>"New code"</button>
    </div>
    if cookoff.dish is none {
      <p class="muted">
        if cookoff.is_barred_from_entering {
          {why_host_is_barred}
        } else {
          <a href="/join/{code}">"Enter a dish of your own"</a>
          " if you like. You'll then judge blind, like everyone else."
        }
      </p>
    }
  </div>
}
