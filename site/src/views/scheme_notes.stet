// The sample scheme's rules in words, with the numbers that the code goes by.
import icons { Icon }
import widgets/dialog { Dialog }
import ../rules/calendar { days_a_week }
import ../rules/scheme { Rate }

pub view SchemeButton() {
  var is_open = false

  <button class="small sample" on.click={@is_open = true}>
    <Icon name={icons.info}/>"Sample scheme"
  </button>
  if @is_open {
    <Dialog class="scheme" aria-labelledby="scheme-title" on.close={@is_open = false}>
      <h2 id="scheme-title" tabindex="-1" autofocus>"The sample scheme"</h2>
      <p>
        "It’s modeled on Norway’s parental benefit, "<i lang="nb">"foreldrepenger"</i>
        ", but it’s simpler, and it isn’t the law. Ask NAV what you’re really entitled to."
      </p>
      <AllowanceNotes/>
      <RuleNotes/>
      <button on.click={@is_open = false}>"Close"</button>
    </Dialog>
  }
}

view AllowanceNotes() {
  (full, reduced) = (Rate.full, Rate.reduced)

  <dl>
    <div class="tone-before_birth">
      <dt>"Before the birth"</dt>
      <dd>
        "{scheme.before_birth_weeks * days_a_week} days for the mother, from {scheme.before_birth_weeks} weeks before the due date. "
        "Any that are left at the birth are lost."
      </dd>
    </div>
    <div class="tone-partner">
      <dt>"Reserved"</dt>
      <dd>
        "{full.reserved_days} days for each parent, or {reduced.reserved_days} at {reduced.percent}% pay. "
        "The other parent can never use them."
      </dd>
    </div>
    <div class="tone-shared">
      <dt>"Shared pool"</dt>
      <dd>
        "{full.shared_days} days, or {reduced.shared_days} at {reduced.percent}% pay. "
        "A birth more than {scheme.premature_weeks} weeks early adds the weekdays from then to the due date."
      </dd>
    </div>
  </dl>
}

view RuleNotes() {
  <ul>
    <li>
      "Monday to Friday count, public holidays too, so a week is five days. A day of 60% leave costs 0.6 days."
    </li>
    <li>
      "Days are charged in date order: to your own days first, and then to the pool. The rest is unpaid."
    </li>
    <li>
      "The mother can start {scheme.earliest_start_weeks} weeks before the due date. "
      "Her reserved days open at the birth, so the pool pays for an early start or a late baby."
    </li>
    <li>
      "She takes full leave for {scheme.recovery_weeks} weeks from the birth. The partner can start at the birth."
    </li>
    <li>"All leave ends before the child turns {scheme.years_to_use}."</li>
    <li>
      "Each employer gets notice {scheme.notice_weeks} weeks ahead. Leave takes the same share of all your jobs."
    </li>
  </ul>
}
