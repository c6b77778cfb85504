// Explains the fees to anyone, and lets an admin change the rates and the deposit limit.
import editing { Draft }
import icons { Icon }
import widgets/toasts
import ../../share/pricing { DepositLimit, Rates }
import ../../src/account
import ../../src/rates
import ./layout { Field, Shell }
import ./wording { dollars }

view FeesScreen() at "/fees" in Shell {
  live current = await Server.rates.current()
  live limit = await Server.rates.deposit_limit()
  live profile = await Server.account.profile()

  <title>"Fees"</title>
  <hgroup>
    <h1>"Fees"</h1>
    <p>"Each document is priced by itself, and you pay only for the ones that you choose."</p>
  </hgroup>
  <dl class="stats">
    <RateFigure title="Copying" cents={@current.per_page.units} unit="a page"/>
    <RateFigure title="Review" cents={@current.per_hour.units} unit="an hour, by the minute"/>
    <RateFigure title="Review, if already released" cents={0} unit="no matter who it went to"/>
  </dl>
  <div class="columns">
    <Example schedule={@current}/>
    <section>
      <h2>"Deposits"</h2>
      <p>
        "If the review of the documents that you choose comes to more than "
        <strong class="limit">{dollars(@limit.units)}</strong>
        ", you pay for all of that review before anything is released. It counts toward your fee."
      </p>
    </section>
    <section>
      <h2>"What you can count on"</h2>
      <ul class="promises">
        for promise in promises { <li><Icon name={icons.check}/>{promise}</li> }
      </ul>
    </section>
  </div>
  if @profile?.role is some(:admin) {
    <RatesForm saved={@current}/>
    <DepositLimitForm saved={@limit}/>
  }
}

const promises: List<Text> = [
  "You owe nothing until you accept an estimate.",
  "A fee that you've accepted never rises.",
  "If the clerk changes an estimate, you see the new one before you can accept.",
  "A document that's withheld costs nothing.",
]

view RateFigure(title: Str, cents: Int, unit: Str) {
  <div><dt>{title}</dt><dd class="rate">{dollars(cents)}</dd><dd>{unit}</dd></div>
}

view Example(schedule: Rates) {
  <section>
    <h2>"An example"</h2>
    <p class="example">
      "Before a document first goes out, a clerk reads it for anything that the law protects. "
      "A 20-page contract that takes 30 minutes to review costs "
      <strong>{dollars(schedule.charge(20, 30, is_released: false).total())}</strong>
      ". Once it has been released, anyone can have a copy for "
      <strong>{dollars(schedule.charge(20, 30, is_released: true).total())}</strong>
      "."
    </p>
  </section>
}

view RatesForm(saved: Rates) {
  var draft = Draft.of(saved)

  <form
    class="card single-form"
    edits={edit @draft}
    key={"rates"}
    on.submit={
      await Server.rates.change(form)
      toasts.show("The rates are saved.", kind: :success)
    }
  >
    <hgroup>
      <h2>"Change the rates"</h2>
      <p>"Estimates that have already been sent keep their prices."</p>
    </hgroup>
    <div class="field-row">
      <Field label="Dollars a page" inputmode="decimal" value={edit @draft.per_page} required/>
      <Field label="Dollars an hour" inputmode="decimal" value={edit @draft.per_hour} required/>
    </div>
    <footer><button class="primary">"Save rates"</button></footer>
  </form>
}

view DepositLimitForm(saved: DepositLimit) {
  var draft = Draft.of(saved)

  <form
    class="card single-form"
    edits={edit @draft}
    key={"limit"}
    on.submit={
      await Server.rates.change_deposit_limit(form)
      toasts.show("The deposit limit is saved.", kind: :success)
    }
  >
    <hgroup>
      <h2>"Change the deposit limit"</h2>
      <p>"Estimates that have already been sent keep their limit, and so do their orders."</p>
    </hgroup>
    <Field label="Deposit limit, in dollars" inputmode="decimal" value={edit @draft} required/>
    <footer><button class="primary">"Save limit"</button></footer>
  </form>
}
