# Parental leave application

This is a web page where two parents in Norway plan their leave without miscounting their days. It charges each period of leave to the right allowance, and shows what changes if the baby comes early or late. It ends with **the papers**, which are one application and a notice for each employer.

It uses **a sample scheme**, which is modeled on Norway's but isn't the law. There's no server, and the plan is saved in the browser. It's written in Stet, whose pages are experimental, and it has only been tried in Chromium.

## Getting started

Run `stet run --watch` in this folder, and open http://127.0.0.1:8080. A first visit shows an example family to play with.

The page has four steps. Here's how they take Kari and Siv, whose baby is due on 15 Sep 2027, from an empty plan to their papers.

1. Press **Start your own**, which opens **Your family**. Enter the due date, and leave the rate of pay at 100%. The mother is Kari Lund, whose employer is Havbruk, and the partner is Siv Lund, whose employer is Biblioteket.
2. Open **Plan the leave**, and add three periods.
   - Press **Add a period for Kari**. The form suggests leave from 3 weeks before the due date until the birth, so press **Save period**.
   - Add another for Kari. It starts at the birth. Make it last for 28 weeks, and save it.
   - Press **Add a period for Siv**, which suggests following Kari's. Press **Fit to the paid days left**, which makes it 18 weeks, and save it.

   Every allowance is now used up, and there's nothing to fix.

   | Parent | Dates | Charged to |
   |-|-|-|
   | Kari | 25 Aug – 14 Sep 2027 | 15 pre-birth days |
   | Kari | 15 Sep 2027 – 28 Mar 2028 | 75 reserved days, 65 shared days |
   | Siv | 29 Mar – 1 Aug 2028 | 75 reserved days, 15 shared days |

3. Open **If the baby is early**, which starts with a birth 2 weeks early. Kari's first period would end on 31 Aug, so she would lose 10 pre-birth days, and the other two would move 2 weeks earlier. Slide the date to try others. The slider's colors say how the plan fares with each, and trying one doesn't change the plan.
4. Open **Apply**. The application has those three rows, and is ready to sign. Kari's notice is due by 28 Jul 2027, and Siv's by 1 Mar 2028. Print each paper, or copy a notice into an email.

In step 2 you can also drag periods on the timeline, and **Day by day** lists every charge. The toolbar has Undo, Redo, and a link that carries a copy of the plan to the other parent. Once the baby has been born, enter the date in step 1.

## Rules and limits

The brief leaves the scheme open, so these numbers and rules are this page's choices.

### Allowances and charges

| Allowance | At 100% pay | At 80% pay | Pays for |
|-|-:|-:|-|
| Before the birth | 15 days | 15 days | The mother, from 3 weeks before the due date. What's left at the birth is lost |
| Reserved, for each parent | 75 days | 95 days | That parent alone, from the birth |
| Shared pool | 80 days | 101 days | Either. A birth more than 7 weeks early adds the weekdays up to the due date |

- Monday to Friday count, public holidays too. A day of 60% leave costs 0.6 days.
- Days are charged in date order, to a parent's own days and then to the pool, and the rest is unpaid. If the pool runs out on a day that both need it, the mother is paid first.
- If one parent's periods overlap, the day is charged once, at the larger share.

### How a period starts and ends

The mother alone can have **leave until the birth**, which starts on or before the due date. Every other period has one of three starts. It's tied to the birth, has a fixed first day, or follows another period. It then has a set length or last day, or lasts as long as the paid days. A period lasts 785 weekdays at most, which is three years, and a set length is at least one. Fixed dates are from 2000 to 2099.

A **follower** starts on the weekday after the last day of another period, of either parent's, plus a wait of 0 to 785 weekdays.

- Leave until the birth can't be followed, so a period that has followers can't become that. No period can follow itself, even through others.
- When a period is removed, each one that followed it takes over its start, and keeps its own length or paid-days ending. If that would put a fixed last day after 2099, it ends on 31 Dec 2099.

A **paid-days period** lasts as long as the paid days, and keeps back from 0 to 999 shared days. Nothing else is saved for later periods.

- It ends for good before the first weekday that it can't have. That's a day whose whole share can't be paid without taking the pool below what it keeps back, a day that another of that parent's periods has, or one past 785 weekdays or its latest last day.
- If two of one parent's paid-days periods could both have a day, the one that starts later gets it, or on the same start, the one that was added first. But a period doesn't give way if a follower of its own would start at once and keep the other from that day.
- A period stays ended even if its end frees the very day that it lacked. That can happen when the pool can't pay both parents on a day, so the partner's period ends, and a smaller period of the mother's follows it and ends her larger one.

Any period but leave until the birth can also have a **latest last day**, from 2000 to 2099, such as the day before daycare starts.

- A period that would go on past it ends on it, or on the Friday before if it's a weekend. The days that are cut off aren't leave and cost nothing, and followers count from the real end. The period keeps the length that was typed, and gets it back when there's room.
- The date stays put when the birth moves, when the period is dragged, and when the one that it follows is removed. That can leave it beside a fixed last day, so the form offers it there too, and the earlier of the two counts.

### Periods with no days

A period can have no days for three reasons. Any followers count from where it would have started.

**The birth comes first,** so that leave until the birth has no time. That's nothing to fix, and the papers leave it out. But until the real birth is entered, they list leave that runs from the due date, as "From 15 Sep 2027, if the baby hasn’t come". On its own it makes no notice.

**It would start after its latest last day.** That's nothing to fix, even for a paid-days period.

- Until the real birth is entered, such a period is **on standby** if some birth from 18 weeks early to 3 weeks late would give it days. The papers list it as "Up to 31 Jul 2028, if the birth leaves room", with no start or length, so that each employer is told of every period that could still keep a parent from work. A parent whose only days would be on standby still gets their notices. Their deadline and day of return then go by the last weekday that each such period may have.
- Otherwise the papers leave it out, and a warning beside them says whose period it is, when it would start, and its latest last day.

**It's starved,** which means that it's a paid-days period that starts in time, but can't have even its first day. That's something to fix, and the papers leave it out.

A period that's listed with no days goes before other leave that starts on its day, and is charged "No days yet". It changes no total, and no deadline or day of return that other leave sets. After the birth, the papers list just the periods that have days. The timeline draws the last two kinds as a dashed mark, which can be dragged.

### Checks

These are things **to fix**:

- One parent's periods overlap.
- The mother isn't on full leave for 6 weeks from the birth.
- Her leave in pregnancy starts more than 12 weeks before the due date, or the partner starts before the birth.
- Leave reaches the third birthday.
- A paid-days period is starved.

These are only **warnings**:

- Some days are unpaid.
- The parents' shares add up to more than 100% on a day.
- They add up to less, between those 6 weeks and the last day of leave. The time from there to a latest last day isn't a gap, so an early birth can end the leave months before daycare starts without a warning.
- The mother has no leave on a day between the start of her leave and the birth.

### Trying another date of birth

- A gap or an overlap is "Already in your plan" if the plan has that same warning on every one of its days, whatever the date does to the others. So is one that only moves with the birth. One that moves and gets shorter is too, unless there are more days of its kind in all. So is a starved period, if the plan has the same one to fix.
- A gap that moves by some other amount than the birth, as a wait can after a part-time paid-days period, is "Caused by this date".
- The slider warns of a date that brings anything new, or more days of one kind of gap or overlap in all, even if none of them is new. It doesn't warn of days that a latest last day cuts off, even if they're reserved days, but "What moves" shows them.

### The papers

- The papers go by the due date until the real birth is entered. That can be from 18 weeks early to 3 weeks late. A birth that's still to come is taken, and such a plan or link opens.
- They stay drafts while the date of birth is later than today, a name or an employer is missing, or there's something to fix. The page's buttons won't print or copy a draft. The browser's own Print still does, with a Draft stamp.
- Until the birth is entered, they mark a paid-days period, and all that follow from it, "May change with the birth". The same goes for a period with a latest last day and all that follow from it, except that one that would be marked "Fixed dates" keeps that mark. Any other follower is marked as the period that it follows is.
- Leave takes the same share of each of a parent's jobs. Each job gets its own notice, even with the same employer, to hand in 4 weeks ahead.
- From the day after a notice's deadline, the list of papers says that it "was due". From then through that parent's first day of leave, there's a warning beside the papers for each such notice.
- A warning beside the papers holds nothing back, and is neither printed nor copied.
- Today is the date on the device, in its own time zone, when step 4 was opened. It never changes a saved plan, a period's dates or what's charged. The only other use of the clock is to suggest a due date for the example and for a new plan.

### Fit to the paid days left

Fit changes a period's length. The length or last day that was in the form makes no difference, even if it's blank or wrong. The period's followers and any paid-days periods make way, which can shorten those and any follower that has a latest last day.

- It keeps within 785 weekdays and the period's latest last day, and stops before that parent's next period that doesn't make way. It never gives a length that leaves part of this period unpaid, or takes every day from a period that has days in the saved plan.
- Of the other lengths, it gives the longest that leaves nothing unpaid and nothing to fix, even if some shorter ones don't.
- If there's none, it looks at those that leave neither parent with more unpaid leave than the saved plan, and nothing to fix that's new or has more days. It takes the one with the least unpaid leave, and on a tie the longest.
- Days to fix are counted in all, for each kind and parent. An overlap also has to be one that the saved plan has, on some of the same days or between the same periods, and no longer than it was. So Fit may move an overlap, but won't trade it for one with another period on other days, even a shorter one.
- If no length will do, the button is off. It can lag a moment behind the form, and pressing it then changes nothing.

### Editing

- The family's details are saved as they're typed, and each visit to a field is one step for Undo. A date or a number of hours that's refused leaves what the field had before. Hours get no message, and that includes "18,75" in a browser that's set to English.
- **Add a period** suggests following the period that ends last, unless that's leave until the birth, or ends before this parent may start. Then it suggests one that's tied to the birth. A mother's first period is suggested as leave until the birth.
- A period's form is only saved by **Save period**, and a click outside doesn't close it. It lists the other periods that a change would move.
- While a latest last day is unfinished, doesn't exist or is outside its years, the form says so and won't save, whatever else is pressed, until it's put right or cleared. Leave until the birth is saved without one, and the form still has what was typed if another timing is chosen again. The list of periods gives the date as "ending by 31 Jul 2028".
- The timeline draws an arrow to each follower, and dragging a follower changes its wait. A paid-days period can't be stretched. Pulling back the end of a bar that's been cut short counts from the end that's drawn, so the period gets the length that the bar then shows. Shift+← on a dashed mark shortens the length that was typed, though the mark doesn't change.
- A bar of only a day or two may not open at a click, so use its Change button in the list.
- A double click on a Remove button removes just that job or period.

### Saving and links

- Once anything has been changed, **Start your own** asks before it clears the plan, and so does opening a link.
- A saved plan or a link is checked as it's read. It needs periods and latest last days within the limits above, shares from 1% to 100%, an id of its own for each period, followers that follow what they may, and a birth that's near the due date. One that has run out of ids has its periods numbered afresh.
- One that fails is refused whole, even for one bad period. The page says so, and nothing on it gets the rest back. A refused link changes nothing. A refused saved plan gives way to the example, and at the next save its text is copied to the browser's key `plan.unread`.
- A release from before followers and paid-days periods refuses a plan that has them. One from before latest last days opens a plan without them.

### Size and speed

A plan's size has no limit, but three things are slow with very many periods, or with dates that are decades apart.

- Step 3 works out 148 dates of birth at once. A dozen periods take a fraction of a second. With 150, or a due date that's 70 years from a fixed period, it can stall for many seconds.
- Step 4 tries those dates too if a period would start after its latest last day. With 150 paid-days periods, that can take several seconds.
- Fit can try every length. With a dozen periods that takes up to about half a second, and with 150, or with dates that are decades apart, it can take ten seconds.

## What's proved and what's only tested

`stet prove` proves these of every plan and every date of birth. They're about the rules, and not about what the form reads or the page draws.

### Proved

**Charging**
- **Every leave day is charged exactly once.** Each weekday that a parent asks for has one charge, for the largest share asked, and no other day has any. Its parts, with what's unpaid, add up to that share to the hundredth. Each allowance falls by just what was charged to it, and never below zero.
- **One parent never spends the other's reserved days,** and the partner never spends those for before the birth.
- The allowances have the sizes in the table, and pay only for the days that it gives them, and not for leave that's too early or too late. The scheme's weeks and the third birthday fall on the right dates.
- Nobody goes unpaid while an allowance could pay, or takes from the pool while days of their own could. No day goes without so that a later one can be paid, and the mother is first on the same day.

**Where periods fall**
- **Periods tied to the birth move with it, and fixed dates stay put.** Leave until the birth ends at it, and a period between two dates has just the weekdays that fall in it.
- **A follower starts just its wait after the period that it follows,** or after where that would have started, if it has no days.
- **No period has a day after its latest last day,** and no such day is charged for it. Nothing else cuts a set length or a last day short, so such a period has all the rest of the weekdays that were typed.
- **A paid-days period has no unpaid part.** It has no day that its rule forbids, and stops for no other reason. One case of stopping is only tested: the partner's period stops just as another paid-days period stops and the mother starts a follower. Periods with no days count here, so this includes any time that the mother follows the partner at once with a paid-days period that gets none.

**Checks**
- **Every period is checked again** for the date given. Each thing to fix and each warning is flagged as what it is, on just the days that have it, and every unpaid day is flagged. A period is flagged as starved just when it is.
- From the start of the mother's leave, or from the birth, to the last day of leave, every day on which neither parent is away is flagged, as long as the scheme allows leave on it.
- Another date of birth is judged to need fixing just when the plan would have something to fix, and a period is said to stay put just when its days are the same. Otherwise, if it has days, the changes that are given for its start and its length are the real ones.
- A date that's judged to bring no new warnings leaves neither parent with more unpaid leave, and has no more days of any kind of gap or overlap. A gap or an overlap that the plan has on every one of its days is never blamed on the date that's tried.

**The papers**
- The papers go by the real birth or else the due date. The application has one row for each period that has days or that "Periods with no days" says is listed, in date order, and no other rows.
- **Each charge is in exactly one row,** which has its parent, date and share, and the rows add up to all the charges. When there's nothing to fix, each row comes to its weekdays times its share. The totals give what each parent was charged from each allowance, and with what's unused, that adds up to what was granted.
- Each job of a parent who has days of leave, or a period on standby, has one notice, and no other job has any. **It has all of that parent's periods that the application has, and none of the other's.** It's due 4 weeks before their first day of leave, and has them back on the weekday after their last, or goes by the rule for standby if they have no days yet. The hours left at work are right to the nearest hundredth.
- A notice counts as late, and as one to warn of, on just the days that its rule gives.
- **The papers are drafts just when their rule says.** An employer only counts as missing for a parent who gets notices.
- **Papers that are ready tell each employer of every period that could still keep that parent from work,** on whatever date the baby comes. For a period with a latest last day, that's any date that the page takes as the birth. The notice lists the period, but not every date that it could fall on.
- **Papers that are ready leave no period out unremarked,** except leave until a birth that came first. The periods to warn of are just those that would start after their latest last day and aren't listed, and each comes with those two dates.
- The short names that say whose a row or an allowance is are never the same for both parents.

**Editing and saving**
- Moving or stretching a period keeps its parent, share, kind and latest last day, and the period that it follows. Moving keeps the length that was typed, or its end if it runs until the birth. Stretching keeps its start, and does nothing to leave until the birth or a paid-days period. Each goes the number of days that it's given if there's room, and never farther.
- Adding, changing or removing a period does just that, and leaves what was entered for the other periods and the family alone. The exception is a removed period's followers, which take over its start as the rule says.
- **No edit leaves a follower following nothing,** leave until the birth or itself. Adding and removing are proved to keep to that. Changing a period and renumbering are checked on every call.
- What's entered in the form takes the place of the very period that it was opened on, and no other. If another tab has changed or removed that, it's added.
- Entering the due date or the birth changes nothing else in the plan, and fixed periods keep their days. The dates are refused just when they're too far apart.
- No code in the page, including the form, can make a period that's outside the limits above.
- Converting a period's start and ending to the shape that's saved, or back, loses nothing.

**Fit**
- **A length that Fit gives leaves neither parent with more unpaid leave than the saved plan, and takes all the days from no period.** It adds no days to any kind of thing to fix, and a plan with nothing to fix still has nothing. That's checked on every call, for each length that's tried, and the proof is that the check is enough.

### Where the proofs stop

Like all claims in Stet, these are about calls that return, so they don't rule out a panic. They start from the plan, and end at the values that the views are given. They also share a few short definitions with the code, so a slip in one of these could only be caught by the tests:

- The methods of `Span` and `Placed.covers` say which days a period has.
- `Period.place`, and `Timing.span`, `start`, `link` and `kept_back`, say what a period asks for. So the proofs take the period that's followed, the wait and the days kept back as given.
- `may_ask_for`, `may_end_by` and `are_linked` give a period's limits, and say who may follow whom.
- `Issue.is_gap_or_overlap` and `days_with` say which warnings are gaps or overlaps, and how many days each kind of finding has.

### Only tested

`stet test` checks the rest, and compares the rules with two slow models on generated plans.

- One model walks through real dates, from before leave opens until after the third birthday (outcome.tests). It checks the charges and the flags, and the start, the last day and the reason to stop of followers and paid-days periods. Other tests check that a tied period starts and lasts as it was typed, which period wins a tie, and how flagged days are grouped, ordered and counted.
- The other model tries every length for Fit (fit.tests). It checks Fit's limits, which length it gives, that it gives one when it can, and which overlaps are new. The other suggestions are only tested too, and filling a gap is tried on plans without followers, paid-days periods or latest last days.
- Tests check that a gap or an overlap on new days is blamed on the date that's tried, that one that moves with the birth isn't, and the runs of dates on the slider.
- They check how the papers mark each period, that today's date is the device's own, and that the plan and the papers' figures stay the same as the days pass.
- They check that the form, a saved plan and a link accept what's valid, and that a plan is saved as the same text as ever and reads back.
- Page tests check all that the page shows and does, including the example above. That covers the wording, what the form saves and in which period's place, a mistyped latest last day, double clicks, Undo, two tabs at once, links, the warnings beside the papers, the Draft stamp and what's printed. They measure the timeline's bars, and how far a drag or a key moves one, which can be more than the pull since a bar snaps to others. For generated plans, they add up the printed application and compare each notice with it.

## The code

    stet prove      # proves the rules
    stet test       # tests the rules and the page
    stet release    # writes the site to site/dist

site/src/rules has the rules, with no vars or views. Read them in this order.

| Files | What they have |
|-|-|
| calendar, scheme | Weekdays, and the scheme's numbers |
| periods, saved_timing, following, plan | What the parents enter, where each period falls, and how it's saved |
| leave_days, ledger, paid_days, checks, outcome | The charges and the findings for one date of birth. `work_out` gathers their claims |
| changes | What another date of birth changes |
| suggestions, fit | The periods and the lengths that the page offers |
| standby, listing, certainty | Which periods the papers list, and how they're marked |
| application, notices, obstacles | The papers, and what keeps them drafts |
| balances, proofs/ | Definitions that only claims use, and the longer lemmas |

site/src has the saved state, the wording, the form's draft and the timeline's geometry, and site/src/views has the views and their styles. A file's tests are beside it. They share the plans in rules/fixtures.tests, the generated periods in rules/legs.tests, and the helpers in pages.tests. Spec functions and the slow models repeat the rules on purpose, so keep them apart from the code that they check.

The page uses Stet's look, icons, tabs, dialogs, toasts, tooltips and shortcuts, extra/data_table for every table, extra/undo, and the dragging helper from extra/sortable. It leaves out that package's lists, since periods are ordered by their dates. It also leaves out extra/zoomable, since the timeline always fits the window and a drag there moves a period. The period to follow is chosen in a plain select and not a combobox, since there are only a few.
