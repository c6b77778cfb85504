// Asks a clerk why they're turning something down.
import widgets/dialog
import ../../share/progress { Reason }

// `question` heads the dialog that this opens, and `verb` is on the dialog's own button.
pub view ReasonButton(question: Str, verb: Str, on.confirm: Reason, children: view(), ...button) {
  var is_asking = false

  <button on.click={@is_asking = true} ...>children()</button>
  if @is_asking {
    <ReasonDialog
      question={question}
      verb={verb}
      on.confirm={await on.confirm(value)}
      on.close={@is_asking = false}
    />
  }
}

view ReasonDialog(question: Str, verb: Str, on.confirm: Reason, on.close) {
  action confirm(reason: Reason) {
    skip if running

    await on.confirm(reason)
    await on.close()
  }

  <dialog.AlertDialog aria-label={question} on.close={on.close()}>
    <form on.submit={confirm(form)}>
      <hgroup>
        <h2>{question}</h2>
        <p>"The requester will see your reason. This can't be undone."</p>
      </hgroup>
      <div><label>"Reason" <textarea name="reason" required autofocus></textarea></label></div>
      <footer>
        <button type="button" on.click={on.close()}>"Cancel"</button>
        <button class="danger">{verb}</button>
      </footer>
    </form>
  </dialog.AlertDialog>
}
