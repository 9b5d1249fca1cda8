// The four answers at the top of the page.
import icons { Icon }
import widgets/toasts
import ../rules/closing { with_gap_closed }
import ../store
import ../wording { kg, long_month }

pub view Verdict() {
  <dl class="verdict">
    <Claimed/>
    <FirstOverdrawn/>
    <StrandedPowder/>
    <Gap/>
  </dl>
}

view Claimed() {
  live planned = store.balance.planned()

  <div id="claimed" class="panel">
    <dt><Icon name={icons.badge_check}/>"May carry the claim"</dt>
    <dd class="answer">{kg(store.balance.claimed())}</dd>
    <dd>
      if @planned == 0 { "No sales are planned yet." } else { "of {kg(@planned)} of planned sales" }
    </dd>
  </div>
}

view FirstOverdrawn() {
  live first = store.balance.first_overdrawn()
  live count = store.balance.months.count(month => month.is_overdrawn())

  <div id="first-overdrawn" class="panel" class.alarm={@first is not none}>
    <dt><Icon name={icons.calendar_x}/>"First overdrawn month"</dt>
    if @first is some(month) {
      <dd class="answer">{long_month(store.plan.date_of(month))}</dd>
      <dd>"{@count} of {store.balance.months.size} months overdrawn"</dd>
    } else {
      <dd class="answer">"None"</dd>
      <dd>"Every planned sale is covered."</dd>
    }
  </div>
}

view StrandedPowder() {
  live powder = store.balance.total(:powder)

  <div id="stranded" class="panel">
    <dt><Icon name={icons.hourglass}/>"Stranded powder"</dt>
    <dd class="answer">{kg(store.balance.stranded_powder())}</dd>
    <dd>"{kg(@powder.expired)} expires, {kg(@powder.closing)} is left over"</dd>
  </div>
}

view Gap() {
  live short = store.balance.beans_short()

  <div id="gap" class="panel" tabindex="-1">
    <dt><Icon name={icons.bean}/>"Beans to close the gap"</dt>
    <dd class="answer">{kg(@short)}</dd>
    <dd>
      if @short == 0 {
        "No more are needed."
      } else {
        <button class="primary small" on.click={close_gap()}>"Add them to the purchases"</button>
      }
    </dd>
  </div>
}

fn close_gap() {
  extras = copy store.balance.top_ups
  if with_gap_closed(store.plan) is some(closed) {
    if not store.change((edit plan) => plan = copy closed) { return }
    months = extras.count(extra => extra > 0).with_noun("month", "months")
    toasts.show("Added {kg(extras.sum())} of beans, in {months}.", kind: :success)
  } else {
    toasts.show("That would be more than a month's purchase can hold.", kind: :error)
  }
}
