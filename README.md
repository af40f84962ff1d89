# Parental leave application

A page where two parents in Norway plan their leave without miscounting their days. It charges each period to the right allowance, shows what changes if the baby comes early, and ends with one application and a notice for each employer.

It uses **a sample scheme**, which is modeled on Norway's but isn't the law. There's no server, and the plan is saved in the browser. It's written in Stet, whose pages are experimental, and it has only been tried in Chromium.

    stet run --watch    # serves it at http://127.0.0.1:8080
    stet prove          # proves the rules
    stet test           # tests the rules and the page
    stet release        # writes the site to site/dist

## Using it

A first visit shows an example family to play with. **Start your own** clears it.

1. **Your family.** Give the due date, your names and your jobs, and later the real date of birth.
2. **Plan the leave.** Add periods of full or part-time leave, tied to the birth or on fixed dates. Drag them on the timeline, and watch the allowances and the checks. **Day by day** lists every charge.
3. **If the baby is early.** Slide the date of birth to see what moves. The slider's colors say how the plan fares with each date. Trying one doesn't change the plan.
4. **Apply.** Print the application and each notice, or copy a notice into an email.

The toolbar has Undo, Redo, and a link that carries a copy of the plan to the other parent.

## The sample scheme

| Allowance | At 100% pay | At 80% pay | Pays for |
|-|-:|-:|-|
| Before the birth | 15 days | 15 days | The mother, from 3 weeks before the due date. What's left at the birth is lost |
| Reserved, for each parent | 75 days | 95 days | That parent alone, from the birth |
| Shared pool | 80 days | 101 days | Either. A birth more than 7 weeks early adds the weekdays up to the due date |

The brief leaves the scheme open, so those numbers and these rules are this page's choices.

- Monday to Friday count, public holidays too. A day of 60% leave costs 0.6 days.
- Days are charged in date order, to a parent's own days and then to the pool, and the rest is unpaid. If the pool runs out on a day that both need it, the mother is paid first.
- If one parent's periods overlap, the day is charged once, at the larger share.
- The papers stay drafts while a name or an employer is missing, or while there's something **to fix**: one parent's periods overlap, the mother isn't on full leave for 6 weeks from the birth, her leave in pregnancy starts more than 12 weeks before the due date, the partner starts before the birth, or leave reaches the third birthday.
- These are only **warnings**: unpaid days, days on which the parents' shares add up to more than 100%, and days on which they add up to less, between those 6 weeks and the last day of leave.
- The papers go by the due date until the real birth is entered. That can be from 18 weeks early to 3 weeks late.
- Leave takes the same share of each of a parent's jobs. Each job gets a notice, to hand in 4 weeks ahead.

## What's proved

These hold for every plan and every date of birth. Like all claims in Stet, they're about calls that return, so they don't rule out a panic.

- **Every leave day is charged exactly once.** Each weekday that a parent asks for has one charge, for the largest share asked, and no other day has any. Its parts, with what's unpaid, add up to that share to the hundredth. Each allowance falls by just what was charged to it, and never below zero.
- **One parent never spends the other's reserved days,** and the partner never spends those for before the birth.
- From the birth until the days expire, nobody goes unpaid while their reserved days or the pool could pay, or takes from the pool while they have reserved days.
- **Periods tied to the birth move with it** and keep their length, leave until the birth ends at it, and **fixed dates stay put.**
- **Every period is checked again** for the date given. An overlap or a gap is flagged on just the days that have one, and every unpaid day is flagged.
- A period between two dates has just the weekdays that fall in it.

The claims are in site/src/rules, and `work_out` in outcome.stet gathers the main ones. They share a few short definitions with the code, such as `Placed.covers` and `cover_on`, so read those as part of them.

## What's only tested

- The allowances' exact sizes, the dates on which leave opens and expires, the 6 weeks of recovery, which allowance pays before the birth, and who gets the pool first. Generated plans are compared with a slow model that walks through real dates (outcome.tests), and the edges have examples.
- The totals for each period and parent, the comparison of two birth dates, the suggestions and the notices.
- All that the page shows and does, including the form, dragging, Undo, saving, two tabs at once, links and what's printed. Page tests read back the figures and measure the timeline's bars.

## The code

- site/src/rules has the rules, with no vars or views. Read calendar, scheme, periods, leave_days, ledger, checks and then outcome.
- site/src has the saved state, the wording, the form's draft and the timeline's geometry.
- site/src/views has the views, with their styles and their page tests.

The page uses Stet's look, icons, tabs, dialogs, toasts, tooltips and shortcuts, extra/data_table for every table, extra/undo, and the dragging helper from extra/sortable. It leaves out that package's lists, since periods are ordered by their dates. It also leaves out extra/zoomable, since the timeline always fits the window and a drag there moves a period.
