// The step where the parents give the due date, their names and their jobs.
import icons { Icon }
import time { Date }
import ../rules/calendar { PlanDate }
import ../rules/plan { Job, WeeklyHours }
import ../rules/scheme { Parent, Rate, terms, whole_day }
import ../state
import ../words
import ./date_field { DateField }
import ./steps { NextStep }

pub view FamilyStep() {
  <div class="panels">
    <Baby/>
    for parent in Parent.all { <ParentCard parent={parent}/> }
  </div>
  <NextStep step={:leave}/>
}

view Baby() {
  live due = state.current.due
  live limits = state.current.due_date_limits()

  fn set_due(date: Date) {
    state.change(plan => plan.set_dates(date, copy plan.born), field: "due")
  }

  <section class="panel">
    <h2>"The baby"</h2>
    <DateField
      key="due"
      label="Due date"
      date={@due}
      earliest={@limits.0}
      latest={@limits.1}
      on.pick={set_due(value)}
    />
    <fieldset>
      <legend>"Rate of pay, for both of you"</legend>
      for rate in Rate.all {
        weekdays = terms(rate, @due, @due).granted.total() / whole_day
        <label>
          <input
            type="radio"
            name="rate"
            checked={state.current.rate == rate}
            on.change={state.change(plan => plan.rate = rate)}
          />
          "{rate.percent}% for {words.length(weekdays)}"
        </label>
      }
    </fieldset>
    <RealBirth/>
  </section>
}

view RealBirth() {
  live limits = state.current.birth_limits()

  fn set_born(born: PlanDate?, field: Str = "") {
    state.change(plan => plan.set_dates(copy plan.due, born), field: field)
  }

  <div class="born">
    <label>
      <input
        type="checkbox"
        role="switch"
        checked={state.current.born is not none}
        on.change={set_born(if checked { state.current.due } else { none })}
      />
      "The baby has been born"
    </label>
    if state.current.born is some(born) {
      <DateField
        key="born"
        label="Date of birth"
        date={born}
        earliest={@limits.0}
        latest={@limits.1}
        on.pick={set_born(value, field: "born")}
      />
    } else {
      <small class="muted">"Until then, the application goes by the due date."</small>
    }
  </div>
}

view ParentCard(parent: Parent) {
  live person = state.current.person(parent)
  live role = words.role(parent)

  <section class="panel parent tone-{parent.name}" tabindex="-1">
    <header>
      <h2>{@role}</h2>
      <small class="muted">
        if parent == :mother { "Who gives birth" } else { "The father or co-mother" }
      </small>
    </header>
    <label>
      "{@role}’s full name" <input value={@person.name} on.input={rename(parent, value)}/>
    </label>
    for index, job in @person.jobs key index {
      <JobFields parent={parent} index={index} job={job}/>
    }
    if @person.jobs.is_empty() {
      <p class="muted">"With no employer, there’s no notice to give."</p>
    }
    <button class="add" on.click={add_job(parent)}>
      <Icon name={icons.plus}/>"Add a job for {words.name(state.current, parent)}"
    </button>
  </section>
}

view JobFields(parent: Parent, index: Int, job: Job) {
  live title = "{words.role(parent)}’s job {index + 1}"

  <div class="job" role="group" aria-label={@title}>
    <label class="employer">
      "Employer"
      <input
        value={job.employer}
        on.input={save_job(parent, index, Job { ..job, employer: value }, "employer")}
      />
    </label>
    <label>
      "Job title"
      <input
        value={job.title}
        on.input={save_job(parent, index, Job { ..job, title: value }, "title")}
      />
    </label>
    <HoursField
      hours={job.hours}
      on.enter={save_job(parent, index, Job { ..job, hours: value }, "hours")}
    />
    // Jobs have no ids, so the next one takes this row when one is removed. The key gives it a new
    // button, and Stet drops the rest of a double click that lands on a new control.
    <button
      key={state.current.person(parent).jobs.size}
      class="ghost icon small"
      aria-label="Remove {@title}"
      data-tip="Remove"
      on.click={remove_job(parent, index)}
    >
      <Icon name={icons.trash_2}/>
    </button>
  </div>
}

// Hours are saved as they're typed. A tied var leaves "37." in the field, and while the text isn't
// valid, it has the hours from before the typing began.
view HoursField(hours: WeeklyHours, on.enter: WeeklyHours) {
  var typed: WeeklyHours = hours

  task follow_hours {
    restart on hours

    @typed = hours
  }

  <label>
    "Hours a week" <input inputmode="decimal" value={edit @typed} on.input={on.enter(@typed)}/>
  </label>
}

// Once someone has typed a name over the example's, the plan is their own.
fn rename(parent: Parent, name: Str) {
  state.change(plan => {
    plan.person(parent).name = name
    plan.is_example = false
  }, field: parent.name)
}

fn add_job(parent: Parent) { state.change(plan => plan.person(parent).jobs.push(Job {})) }

fn save_job(parent: Parent, index: Int, job: Job, field: Str) {
  state.change(plan => plan.person(parent).jobs[index] = job, field: "{parent} {index} {field}")
}

fn remove_job(parent: Parent, index: Int) {
  state.change(plan => { _ = plan.person(parent).jobs.remove(index) })
  state.offer_undo("The job was removed.")
}
