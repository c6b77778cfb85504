// Where a clerk records what changes hands at the counter.
import widgets/dialog
import ../../share/books { BookEntry, Method }
import ../../share/order { Order }
import ../../share/pricing { Dollars }
import ../../share/progress { Reason }
import ../../src/counter
import ./layout { Field }
import ./reason_button { ReasonButton }
import ./wording { dollars, kind_name }

pub data Money { amount: Dollars, method: Method }

pub view MoneyForms(order: Order, on.pay: Money, on.refund: Money) {
  if order.due() > 0 {
    <MoneyForm verb="Record payment" on.record={await on.pay(value)}/>
  }
  if order.overpaid() > 0 {
    <MoneyForm verb="Record refund" on.record={await on.refund(value)}/>
  }
}

// The amount starts out blank, so that a stray press records nothing.
view MoneyForm(verb: Str, on.record: Money) {
  <form
    class="money-form"
    on.submit={
      await on.record(form)
      form.reset()
    }
  >
    <div class="field-row">
      <Field label="Amount" name="amount" inputmode="decimal" autocomplete="off" required/>
      <label>
        "Method"
        <select name="method" value="cash">
          for method in Method.all { <option value={method.name}>{method.label}</option> }
        </select>
      </label>
    </div>
    <button>{verb}</button>
  </form>
}

pub view VoidButton(entry: BookEntry, on.void: Reason) {
  live what = "{kind_name(entry.kind).lower_ascii()} of {dollars(entry.cents.abs())}"

  <ReasonButton
    class="small"
    aria-label="Void this {@what}"
    question="Void this {@what}?"
    verb="Void it"
    on.confirm={await on.void(value)}
  >
    "Void this"
  </ReasonButton>
}

pub view CollectButton(id: Str) {
  <button
    class="primary"
    on.click={
      question = "Have the copies been collected?"
      if await dialog.confirm(question, detail: "This can't be undone.", accept: "Yes, collected") {
        await Server.counter.collect(id)
      }
    }
  >
    "Record collection"
  </button>
}
