# Parental leave application

A page where two parents in Norway plan their leave without miscounting their days. It charges each period to the right allowance, shows what changes if the baby comes early, and ends with one application and a notice for each employer.

It uses **a sample scheme**, which is modeled on Norway's but isn't the law. There's no server, and the plan is saved in the browser. It's written in Stet, whose pages are experimental, and it has only been tried in Chromium.

    stet run --watch    # serves it at http://127.0.0.1:8080
    stet prove          # proves the rules
    stet test           # tests the rules and the page
    stet release        # writes the site to site/dist

## Open questions

- **When is an overlap "new" to Fit?** In a plan that already has one, Fit may move it along with the same periods, but won't trade it for an overlap with another period on other days, even a shorter one. Counting only the days would sometimes give a longer period.

## Using it

A first visit shows an example family to play with. **Start your own** clears it. Once anything has been changed, that asks first, and so does opening a link.

1. **Your family.** Give the due date, your names and your jobs, and later the real date of birth.
2. **Plan the leave.** Add periods of full or part-time leave, tied to the birth, on fixed dates or after another period. Each has a length, or lasts as long as the paid days, and can have a latest last day. Drag them on the timeline, and watch the allowances and the checks. **Day by day** lists every charge.
3. **If the baby is early.** Slide the date of birth to see what moves. The slider's colors say how the plan fares with each date. Trying one doesn't change the plan.
4. **Apply.** Print the application and each notice, or copy a notice into an email.

The toolbar has Undo, Redo, and a link that carries a copy of the plan to the other parent.

The family's details are saved as they're typed, and each visit to a field is one step for Undo. A date or a number of hours that's refused leaves what the field had before. A period is only saved by **Save period**, and a click outside its form doesn't close it. A double click on a Remove button removes just that job or period.

### Limits

- A saved plan or a link with one bad period is refused whole, and nothing on the page gets the rest back. A release from before followers and paid-days periods refuses a plan that has them. One from before latest last days opens a plan without them.
- A plan's size has no limit. Step 3 works out 148 dates of birth at once, so it's slow for very many periods, or for dates that are decades apart. A dozen periods take a fraction of a second. With 150 periods, or a due date that's 70 years from a fixed period, it can stall for many seconds. Step 4 tries those dates too if a period would start after its latest last day, and with 150 paid-days periods that can take half a minute.
- Pressing Fit can try every length. With a dozen periods that takes up to about half a second, and with 150, or with dates that are decades apart, it can take ten seconds. The button is turned on or off between keys, so it can lag a moment behind the form. Pressing it when no length fits changes nothing.
- The browser's own Print still prints a draft, with its Draft stamp. Only the page's buttons are off.
- Days that a latest last day cuts off bring no warning on the slider, even if they're reserved days. "What moves" shows them.
- The time between the end of all leave and a latest last day isn't flagged as a gap, so an early birth can end the leave months before daycare starts.
- A notice gives a period on standby no start and no length, only the last day that it may have.
- Hours that are refused go back to what the field had, with no message. That includes "18,75" in a browser that's set to English.
- Shift+← on the dashed mark of a period with no days shortens the length that was typed, though the mark doesn't change.
- A bar of only a day or two may not open at a click. Use its Change button in the list.

## The sample scheme

| Allowance | At 100% pay | At 80% pay | Pays for |
|-|-:|-:|-|
| Before the birth | 15 days | 15 days | The mother, from 3 weeks before the due date. What's left at the birth is lost |
| Reserved, for each parent | 75 days | 95 days | That parent alone, from the birth |
| Shared pool | 80 days | 101 days | Either. A birth more than 7 weeks early adds the weekdays up to the due date |

The brief leaves the scheme open, so those numbers and these rules are this page's choices.

- Monday to Friday count, public holidays too. A day of 60% leave costs 0.6 days.
- Days are charged in date order, to a parent's own days and then to the pool, and the rest is unpaid. If the pool runs out on a day that both need it, the mother is paid first.
- A period has limits. One that's given a length or a last day lasts from 1 to 785 weekdays, which is three years. Fixed dates are from 2000 to 2099, and only the mother has leave until the birth.
- If one parent's periods overlap, the day is charged once, at the larger share.
- The papers stay drafts, which the page's buttons won't print or copy, while the date of birth is later than today, while a name or an employer is missing, or while there's something **to fix**: one parent's periods overlap, the mother isn't on full leave for 6 weeks from the birth, her leave in pregnancy starts more than 12 weeks before the due date, the partner starts before the birth, leave reaches the third birthday, or no days are left for a paid-days period.
- These are only **warnings**: unpaid days, days on which the parents' shares add up to more than 100%, days on which they add up to less, between those 6 weeks and the last day of leave, and days between the start of the mother's leave and the birth on which she has none.
- When another date of birth is tried, a gap or an overlap is "Already in your plan" if the plan has that same warning on every one of its days, whatever the date does to the others. So is one that only moves with the birth. One that moves and gets shorter is too, unless there are more days of its kind in all. The slider warns of a date that brings anything new, or more days of one kind of gap or overlap in all, even if none of them is new.
- A gap that moves by some other amount than the birth, as a wait can after a part-time paid-days period, is "Caused by this date".
- The papers go by the due date until the real birth is entered. That can be from 18 weeks early to 3 weeks late. One that's still to come is taken, and such a plan or link opens.
- Today is the date on the device, in its own time zone, when step 4 was opened. It never changes a saved plan, a period's dates or what's charged. The only other use of the clock is to suggest a due date for the example and for a new plan.
- Until the real birth is entered, leave from the due date until the birth is in the application and in each of the mother's notices, as "From 15 Sep 2027, if the baby hasn’t come", before other leave that starts that day. It's charged "No days yet", changes no total, deadline or day of return, and on its own makes no notice. After the birth, it's an ordinary row if it has days, and is left out if it has none.
- Leave takes the same share of each of a parent's jobs. Each job gets its own notice, even with the same employer, to hand in 4 weeks ahead.
- From the day after a notice's deadline, the list of papers says that it "was due". From then through that parent's first day of leave, there's a warning beside the papers for each such notice. It holds nothing back, and is neither printed nor copied.

### Periods that follow each other

- A **follower** starts on the weekday after the last day of another period, of either parent's, plus a wait of 0 to 785 weekdays. Dragging it changes the wait. The timeline draws an arrow to it, and the form lists the other periods that a change would move.
- Leave until the birth can't be followed, and no period can follow itself, even through others. So a period that has followers can't become leave until the birth.
- When a period is removed, each one that followed it takes over its start, and keeps its own length or paid-days ending. If that would put a fixed last day after 2099, it ends on 31 Dec 2099.
- **Add a period** suggests following the period that ends last, unless that's leave until the birth, or ends before this parent may start. Then it suggests one that's tied to the birth. A mother's first period is still suggested as leave until the birth.

### Periods that last as long as the paid days

- Any period but leave until the birth can be a **paid-days period**, which keeps back from 0 to 999 shared days. It can't be stretched. It ends for good before the first weekday on which its whole share can't be paid without it taking the pool below what it keeps back, or another of that parent's periods has a day, or it would pass 785 weekdays or its latest last day. Nothing else is saved for later periods.
- One that gets no days is something to fix, and is left out of the papers, unless it would start after its latest last day. Its followers count from where it would have started. In step 3 that's "Already in your plan" if the plan has the same period to fix.
- **Ties.** If two of one parent's paid-days periods could both have a day, the one that starts later gets it, or on the same start, the one that was added first. But a period doesn't give way if a follower of its own would start at once and keep the other from that day.
- **A period stays ended even if its end frees the very day that it lacked.** That can happen when the pool can't pay both parents on a day, so the partner's period ends, and a smaller period of the mother's follows it and ends her larger one.
- Until the birth is entered, the papers mark a paid-days period, and all that follow from it, "May change with the birth". Any other follower is marked as the period that it follows is, unless it has a latest last day.

### A latest last day

- Any period but leave until the birth can have a **latest last day**, from 2000 to 2099. A period that would go on past it ends on it, or on the Friday before if it's a weekend. It keeps the length that was typed, and gets it back when there's room. The list of periods adds "ending by 31 Jul 2028".
- While the date in the form is unfinished, doesn't exist or is outside those years, the form says so and won't save, whatever else is pressed, until it's put right or cleared. Leave until the birth is saved without one, and the form still has what was typed if another timing is chosen again.
- The date stays put when the birth moves, when the period is dragged, and when the one that it follows is removed. That can leave it beside a fixed last day, so the form offers it there too, and the earlier of the two counts.
- The days that are cut off aren't leave and cost nothing. Followers count from the real end.
- A period that would start after the date has no days, and its followers count from where it would have started. That's nothing to fix, even for a paid-days period. The timeline draws a dashed mark there, which can be dragged.
- Pulling back the end of a bar that's been cut short counts from the end that's drawn, so the period gets the length that the bar then shows.
- Until the birth is entered, the papers mark a period that has a latest last day, and all that follow from it, "May change with the birth". One that would be marked "Fixed dates" without it keeps that mark.
- Until then, they also list a period that's **on standby**: by the due date it would start after its latest last day, but some birth from 18 weeks early to 3 weeks late would give it days. That's so that each employer is told of every period that could still keep a parent from work. It reads "Up to 31 Jul 2028, if the birth leaves room", is charged "No days yet", and changes no total, deadline or day of return. If a parent has no other leave, they still get their notices, whose deadline and day of return go by the last weekday that each such period may have. After the birth, a period with no days is left out.
- Whenever the papers leave out a period because it would start after its latest last day, before or after the birth, there's a warning beside them. It says whose period it is, when it would start, and its latest last day. It holds nothing back, and is neither printed nor copied. A period on standby gets none.

### Fit to the paid days left

Fit changes a period's length, and the length or last day that was in the form makes no difference, even if it's blank or wrong. The period's followers and any paid-days periods make way, which can shorten those and any follower that has a latest last day.

- It keeps within 785 weekdays and the period's latest last day, and stops before that parent's next period that doesn't make way. It never gives a length that leaves part of this period unpaid, or takes every day from a period that has days in the saved plan.
- Of the other lengths, it gives the longest that leaves nothing unpaid and nothing to fix, even if some shorter ones don't.
- If there's none, it looks at those that leave neither parent with more unpaid leave than the saved plan, and nothing to fix that's new or has more days. It takes the one with the least unpaid leave, and on a tie the longest. If there's none of those either, the button is off.
- Days to fix are counted in all, for each kind and parent. An overlap also has to be one that the saved plan has, on some of the same days or between the same periods, and no longer than it was.

## What's proved

These hold for every plan and every date of birth. They're about the rules, and not about what the form reads or the page draws (see "Where the proofs stop").

**Charging** (`work_out` in outcome.stet)
- **Every leave day is charged exactly once.** Each weekday that a parent asks for has one charge, for the largest share asked, and no other day has any. Its parts, with what's unpaid, add up to that share to the hundredth. Each allowance falls by just what was charged to it, and never below zero.
- **One parent never spends the other's reserved days,** and the partner never spends those for before the birth.
- The allowances have the sizes in the table, and pay only for the days that it gives them. Nothing pays for leave that's too early or too late. The 3, 6, 7 and 12 weeks and the third birthday fall on the right dates.
- Nobody goes unpaid while an allowance could pay, or takes from the pool while days of their own could. No day goes without so that a later one can be paid, and the mother is first on the same day.

**Followers and paid days** (`work_out`, following.stet and paid_days.stet)

The proofs of where these periods start and stop take three things as given: which period is followed, the wait, and the days kept back. That those are the ones in the plan is only tested.

- **A follower starts just its wait after the period that it follows,** or after where that would have started, if it has no days. It keeps any length that it was given, up to its latest last day.
- **No edit leaves a follower following nothing,** leave until the birth or itself. Adding and removing are proved to keep to that. Changing a period and renumbering are checked on every call.
- **A paid-days period has no unpaid part.** It never uses the shared days that it keeps back, never overlaps another of that parent's periods, and has 785 weekdays at most.
- **It stops only for one of four reasons:** its next day can't be paid in full without the days that it keeps back, another of that parent's periods has that day, it has had 785 weekdays, or it has reached its latest last day.
- One case of that is only tested: the partner's period stops just as another paid-days period stops and the mother starts a period that follows another (see "A period stays ended"). Periods with no days count here, so this includes any time that the mother follows the partner at once with a paid-days period that gets none.
- A paid-days period is flagged as having no days just when it has none and wouldn't start after its latest last day.

**A latest last day** (plan.stet and outcome.stet)
- **No period has a day after its latest last day,** and no such day is charged for it.
- **It cuts off only the days after it.** A period with a length or a last day has all the rest of the weekdays that were typed, counted from where it starts. A paid-days period is never stopped by the date until it has reached it.

**Dates and checks** (`work_out`, periods.stet and changes.stet)
- **Periods tied to the birth move with it** and keep any length that they were given, leave until the birth ends at it, and **fixed dates stay put,** as does the fixed first day of a paid-days period. A period between two dates has just the weekdays that fall in it. Only a period's own latest last day can cut its length or its dates short.
- **Every period is checked again** for the date given. Each thing to fix and each warning is flagged as what it is, on just the days that have it, and every unpaid day is flagged. From the start of the mother's leave, or from the birth, to the last day of leave, every day on which neither parent is away is flagged, as long as the scheme allows leave on it.
- Another date of birth is judged to need fixing just when the plan would have something to fix, and a period is said to stay put just when its days are the same. Otherwise, if it has days, the changes that are given for its start and its length are the real ones.
- A date that's judged to bring no new warnings leaves neither parent with more unpaid leave, and has no more days of any kind of gap or overlap. It can still leave a parent with less leave, since days that a latest last day cuts off get no warning.
- A gap or an overlap that the plan has on every one of its days is never blamed on the date that's tried.

**The papers** (application.stet and papers.stet)
- They go by the real birth if it's been entered, and otherwise by the due date.
- The application has one row for each period that has any days, and until the birth is entered, for leave from the due date until the birth and for just the periods that are on standby. They're in date order, with those that have no days first on their day. **Each charge is in exactly one row,** which has its parent, date and share, and the rows add up to all the charges. When there's nothing to fix, each row comes to its weekdays times its share.
- The short names that say whose a row or an allowance is are never the same for both parents (words.stet).
- The totals give what each parent was charged from each allowance, and with what's unused, that adds up to what was granted.
- Each job of a parent who has days of leave, or a period on standby, has one notice, and no other job has any. **It has all of that parent's periods that the application has, and none of the other's.** It's due 4 weeks before their first day of leave, and has them back on the weekday after their last. Leave that has no days yet counts for neither, unless they have no other. Then both go by the last weekday that each period on standby may have. The hours left at work are right to the nearest hundredth.
- A notice counts as late just when its first day of leave is less than 4 weeks off or has passed, and as one to warn of just when it's late and that day hasn't passed.
- **Papers that are ready tell each employer of every period that could still keep that parent from work,** on whatever date the baby comes. For a period with a latest last day, that's any date from 18 weeks early to 3 weeks late, which are all that the page takes. The notice lists the period, but not every date that it could fall on.
- **Papers that are ready leave no period out unremarked,** except leave until a birth that came before it could start. The periods to warn of are just those that would start after their latest last day and aren't in the papers. That the page shows each warning, with the right name and dates, is only tested.
- **The papers are held back just when** the date of birth is later than today, a name is blank, a parent who gets notices has a job with no employer, or there's something to fix. Warnings never hold them back. So papers that are ready never have a birth that's still to come.

**Editing** (periods.stet and plan.stet)
- Moving or stretching a period keeps its parent, share, kind and latest last day, and the period that it follows. Moving keeps the length that was typed, or its end if it runs until the birth. Stretching keeps its start. Leave until the birth and paid-days periods can't be stretched.
- A move or a stretch goes the number of days that it's given if there's room, and never farther. Turning a drag or a key into that number is only tested. It can be more than the pull, since a bar snaps to others, and pulling back the end of a cut bar also drops the days that were cut off.
- Adding, changing or removing a period does just that, and leaves what was entered for the other periods and the family alone. The exception is a removed period's followers, which take over its start and keep their length or ending, and their latest last day.
- What's entered in the form takes the place of the very period that it was opened on, and no other. If another tab has changed or removed that, it's added. That the form goes by this rule is only tested.
- Entering the due date or the birth changes nothing else in the plan, and fixed periods keep their days. The dates are refused just when they're too far apart.
- No code in the page, including the form, can make a period that's outside the limits above.

**Fit** (suggestions.stet)
- **A length that Fit gives leaves neither parent with more unpaid leave than the saved plan, and takes all the days from no period.** It adds no days to any kind of thing to fix, and a plan with nothing to fix still has nothing. That's checked on every call, for each length that's tried, and the proof is that the check is enough. Which length it gives, and that it gives one when it can, are only tested.

### Where the proofs stop

- Like all claims in Stet, they're about calls that return, so they don't rule out a panic.
- They start from the plan, and end at the values that the views are given. None says that the form saves what was typed, what's drawn, how a date or an amount is worded, or which rule a button calls.
- They share a few short definitions with the code, so a slip in one could go unnoticed by the proofs. Tests check these:
  - which days a period has: the methods of `Span`, `Placed.covers` and `Placed.misses_its_cutoff`
  - what a period asks for: `Period.place`, and `Timing.span`, `start`, `link` and `kept_back`
  - a period's limits, and who may follow whom: `may_ask_for`, `may_end_by` and `are_linked`
  - which warnings are gaps or overlaps, and how many days each kind of finding has: `Issue.is_gap_or_overlap` and `days_with`

## What's checked at run time

A saved plan or a link is checked as it's read. It needs periods within their limits, latest last days from 2000 to 2099 and none on leave until the birth, shares from 1% to 100%, an id of its own for each period, followers that follow what they may, and a birth that's near the due date. One that fails is refused whole, and the page says so. One that has run out of ids has its periods numbered afresh. A link then changes nothing. A saved plan gives way to the example, and at the next save its text is copied to the browser's key `plan.unread`.

## What's only tested

- That a tied period starts and lasts as it was typed, and how the flagged days are grouped, ordered and counted. The charges and flags of generated plans are also compared with a slow model that walks through real dates, from before leave opens until after the third birthday (outcome.tests).
- Which period wins a tie, and how the papers mark each period. The slow model also checks the start, the last day and the reason to stop of generated followers and paid-days periods, with and without latest last days.
- That the form, a saved plan and a link accept what's valid, and that a plan reads back as it was saved.
- That a gap or an overlap on new days is blamed on the date that's tried, that one that moves with the birth isn't, and the runs of dates on the slider.
- That today's date is the device's own, and that the plan and the papers' figures stay the same as the days pass.
- The suggestions. Fit's limits, its choice of length and which overlaps are new are compared with a slow model that tries every length, on generated plans with followers, paid-days periods and latest last days. Filling a gap is tried on generated plans without those.
- All that the page shows and does, including the form, a mistyped latest last day, double clicks, dragging, Undo, saving, two tabs at once, links, the Draft stamp and what's printed. Page tests read back the figures and measure the timeline's bars. For generated plans, they add up the printed application and compare each notice with it.

## The code

- site/src/rules has the rules, with no vars or views. Read calendar, scheme, periods, following, leave_days, ledger, paid_days, checks and outcome, and then papers and application. balances only has definitions for claims, and the longer lemmas are in rules/proofs.
- site/src has the saved state, the wording, the form's draft and the timeline's geometry.
- site/src/views has the views, with their styles and their page tests.

The page uses Stet's look, icons, tabs, dialogs, toasts, tooltips and shortcuts, extra/data_table for every table, extra/undo, and the dragging helper from extra/sortable. It leaves out that package's lists, since periods are ordered by their dates. It also leaves out extra/zoomable, since the timeline always fits the window and a drag there moves a period. The period to follow is chosen in a plain select and not a combobox, since there are only a few.
