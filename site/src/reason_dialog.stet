// Asks a clerk why they're turning something down.
import widgets/dialog
import ../../share/progress { Reason }

pub view ReasonDialog(title: Str, verb: Str, on.confirm: Reason, on.close) {
  action confirm(reason: Reason) {
    skip if running

    await on.confirm(reason)
    await on.close()
  }

  <dialog.AlertDialog aria-label={title} on.close={on.close()}>
    <form on.submit={confirm(form)}>
      <hgroup>
        <h2>{title}</h2>
        <p>"The requester will see your reason. This can't be undone."</p>
      </hgroup>
      <div><label>"Reason" <textarea name="reason" required autofocus></textarea></label></div>
      <footer>
        <button type="button" on.click={on.close()}>"Cancel"</button>
        <button class="danger">{verb}</button>
      </footer>
    </form>
  </dialog.AlertDialog>
}
