// The processing yields, and how long credits last.
import browser
import widgets/toasts
import ../on_show
import ../store
import ../wording { long_month, percent }
import ./entries
import ./terms_draft { Draft }

live terms = store.plan.terms

// These outlast the form, so that entries which don't apply yet are still there on coming back.
var draft = Draft.of(store.plan.terms)
var mistake: Text? = none

// The terms that the draft began as.
var drafted_from = store.plan.terms

live warning = @mistake.map(message => {
  yields = @terms.yields
  "{message} Until that's put right, the balance uses {percent(yields.ground)}, "
    + "{percent(yields.butter)}, {percent(yields.powder)} and "
    + "{@terms.life.with_noun("month", "months")}."
})

// Undo, an opened file or another tab may change the terms too.
task follow_plan {
  restart on @terms

  if not @draft.reads_as(@drafted_from) and not @draft.reads_as(@terms) {
    entries.say_not_kept("The yields or the life changed, so your entry there wasn't kept.")
  }

  @drafted_from = @terms
  @draft = Draft.of(@terms)
  @mistake = none
}

// The click that leaves a field can take the form and its warning off the screen. If the field
// still has the focus then, it gets no on.change.
task apply_on_leaving {
  run while on_show.section is not :recipes

  apply()
  if @warning is some(text) { toasts.show(text, kind: :error) }
}

fn apply() {
  typed = @draft.read() catch e {
    @mistake = e.message
    return
  }

  @mistake = none
  if not store.change((edit plan) => plan.terms = typed) { @draft = Draft.of(@terms) }
}

pub view TermsForm() {
  task apply_on_unload {
    window.on_beforeunload(event => {
      was_warned = @mistake is not none
      apply()
      if @mistake is not none and not was_warned { event.prevent_default() }
    })
  }

  <section class="terms" aria-label="Yields and expiry">
    <h2>"Yields and expiry"</h2>
    <Field
      label="Ground cocoa from roasted beans"
      unit="%"
      text={edit @draft.ground}
      on.change={apply()}
    />
    <Field label="Butter from pressing" unit="%" text={edit @draft.butter} on.change={apply()}/>
    <Field label="Powder from pressing" unit="%" text={edit @draft.powder} on.change={apply()}/>
    <Field label="Credits last for" unit="months" text={edit @draft.life} on.change={apply()}/>
    if @warning is some(text) { <p class="alert danger" role="alert">{text}</p> }
    <p class="hint">
      "Beans bought in {long_month(store.plan.date_of(0))} count until the end of "
      <b>{long_month(store.plan.date_of(store.plan.last_month_of(0)))}</b>
      ". Roasting and pressing don't restart the clock."
    </p>
  </section>
}

view Field(label: Str, unit: Str, edit text: Text, on.change) {
  <label>
    <span>{label}</span>
    <span class="input">
      <input inputmode="decimal" aria-label={label} value={edit @text} on.change={on.change()}/>
      <span>{unit}</span>
    </span>
  </label>
}
