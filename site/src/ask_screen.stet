// The form that starts a request.
import router
import ../../src/account
import ../../src/requests
import ./layout { Field, Shell }
import ./sign_in { SignInForm }

// `copy_of` is the title of a document that was chosen from the public list.
view AskScreen(copy_of: Text = "") at "/ask" in Shell {
  live profile = await Server.account.profile()

  <title>"Ask for records"</title>
  if @profile is none { <SignInForm/> } else { <AskForm key={copy_of} copy_of={copy_of}/> }
}

view AskForm(copy_of: Str) {
  live description = if copy_of.is_empty() {
    ""
  } else {
    "A copy of this document from the public list, please."
  }

  <div class="stack single-form">
    <hgroup>
      <h1>"Ask for records"</h1>
      <p>"Asking is free. The clerk will price each document, and you choose which to pay for."</p>
    </hgroup>
    // allow(unchecked-edit): this only adds a request, and its fields start from a suggestion.
    <form
      class="card"
      on.submit={
        id = await Server.requests.ask(form)
        router.push("/requests/{id}")
      }
    >
      <Field
        label="What records do you need?"
        name="subject"
        value={copy_of}
        placeholder="Bids for repaving Elm Street"
        required
        autofocus
      />
      <div>
        <label>
          "Details (optional)"
          <textarea name="description" rows="5" value={@description}></textarea>
          <small>
            "Dates, addresses and departments help the clerk search. You needn't say why."
          </small>
        </label>
      </div>
      <footer><button class="primary">"Send request"</button></footer>
    </form>
  </div>
}
