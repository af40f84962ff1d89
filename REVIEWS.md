# Reviews

## 8 Jan 2027, of 7cad8fc

I drove the page in Chromium with real keys and a mouse, and found two bugs. Every plan below is due on 15 Sep 2027, at 100% pay, with full leave. Plan D is the one in the ticket: the mother has 3 weeks until the birth and 28 weeks from it, and the partner follows for 17 weeks, ending by 31 Jul 2028.

**What I tried, and found right.** For 400 generated plans, with followers, paid days, part time, latest last days and real births, I compared the dates, the reasons to stop and the allowances with a model of my own. I also tried latest last days on weekends and before a period starts, plans due in 2000 and 2099, dragging cut and empty bars, removing a leader and bringing it back, two tabs, whole and broken links, Undo after a link and after Start over, markup in an employer's name, and the print layout. With 150 chained periods of set lengths, no step took over 3 seconds.

### Bugs

**1. "Fit to the paid days left" can cost the other parent pay, leave a period with no days, or make an overlap.** README.md says that it stops before each of those. In each case here, open the mother's long period, press Fit and save. The form's preview does show the harm.

| The plan | The right answer | What it did |
|-|-|-|
| The mother has fixed dates, 25 Aug 2027 – 25 Jan 2028. The partner follows for 20 weeks. | She ends on 14 Mar 2028, which empties the pool with nothing unpaid. | She ends on 4 Apr 2028, and **the partner has 15 unpaid days,** 2 – 22 Aug. |
| The mother has 3 weeks until the birth and 20 from it. The partner has 2 weeks from the birth, and also follows her for 8, ending by 31 Mar 2028. | 28 weeks 2 days, which leaves the follower a day. | 31 weeks. **The partner's 8 weeks become "No days",** with "Nothing to fix". |
| The same, but with no latest last day, and the partner also has 17 Apr – 12 May 2028 fixed. | 22 weeks 3 days, so that the follower ends on 14 Apr. | 24 weeks 3 days. **The partner has two periods at once** on 17 – 28 Apr, which has to be fixed. |
| Plan D, with 15 weeks for the partner, who also has 2 weeks from the birth. The mother follows the 15 weeks as long as the paid days last, ending by 31 Jul 2028. | 28 weeks 4 days, which leaves her last period a day. | 29 weeks, and **"No days are left for this period".** |

The first comes out right if her 3 weeks before the due date are a period of their own, and the second if the partner has no leave at the birth.

**2. A mistyped latest last day is erased without a word, and the period is saved with none.**
- Input: in Plan D, open the partner's period and change the month of "Latest last day" from July to June, which makes it 31 June. Press **50%**, and then **Save period**. The same happens with a two-digit year, as in 30 June 28, even if the period had no such date before. It also happens with "Fixed dates", "Tied to the birth", "As long as the paid days last" or Fit in place of 50%.
- The right answer: the form refuses to save until the date is put right or cleared. The ticket says that it takes a date from 2000 to 2099 and "refuses any other", and it does refuse these if Save is pressed at once.
- What it did: the preview gave no error, the button emptied the field, and the period was saved with no latest last day. The 31 Jul 2028 that it had is gone too, so the leave can run past the start of daycare.

### For the owner to decide

These all keep to README.md, but could hurt a user.

- **Should the slider warn of a birth that costs reserved days?** Give Plan D's partner 15 weeks, ending by 11 Jul 2028. A birth 3 weeks late cuts off 15 reserved days. "What moves" shows that, but the whole slider says "no new warnings".
- **Should the time between the end of leave and a latest last day be a gap?** In Plan D, a birth 8 weeks early ends all leave on 30 May 2028, two months before daycare, and the page says "There would be no overlaps, gaps or unpaid days."
- **Should a period that no birth can give any days get a warning?** With 31 Jul 2027 typed for 2028 in Plan D, the list says "No days", but the papers are "Ready to sign" with no warning, no leave for the partner and no notice to the partner's employer.
- **Does a standby notice say enough?** With 46 weeks for the mother and 15 for the partner in Plan D, the partner's notice only says "Up to 31 Jul 2028, if the birth leaves room". It gives no start or length, though a birth 8 weeks early would make that 39 days from 7 Jun. This bears on README.md's open question.
- **Should refused hours get a message?** In a browser that's set to English, "18,75" goes back to 37.50 when the field is left, and nothing says so. In one that's set to Norwegian, it's taken.
- **Should one bad period lose a whole saved plan?** It gives way to the example, and its text is kept only under a key that the page never offers. I could only cause this by editing the saved text.

### What's called proved

I changed a scratch copy so that `Period.place` ignored every wait and all days kept back. All 204 claims were still proved, though tests failed. README.md called both rules proved, and now says which part is. It also now says that a drag's distance is only tested, that a period with no days counts in the exception to "it stops only for these reasons", and that Fit's generated plans have no followers.

## 8 Jan 2027, a second look, at c065d2b

The code is the same as in the review above, whose two bugs are still open. I drove the released site in Chromium, where that review hadn't looked, and found two more. Plans are again due on 15 Sep 2027, at 100% pay, with full leave.

**What I tried, and found right.** For 70 generated plans, at both rates and in three time zones, trying a birth in step 3 gave the same dates, charges and findings as entering it, and the application's rows and totals agreed. About 2,200 random clicks, drags and entries across two tabs brought no panic. I also tried taps, drags and scrolling on a phone, dates typed through a day that doesn't exist, a five-digit year, Ctrl+Z with the form open, Back to a page that another tab had changed, a browser that can't save, links with an emoji or an added query, Day by day, a copied notice, and the print layout in dark mode with long names.

### Bugs

**1. "Fit to the paid days left" can cut months off a period that has room to grow.** In the review above, Fit went too far. Here it stops far short. In each case, the mother has 3 weeks until the birth and 26 weeks from it, and the partner follows her for 15 weeks. The partner also has a winter break on fixed dates, during her leave. There's nothing to fix or unpaid, and the pool has days left. Open her 26 weeks, press Fit and save.

| The partner's break | The right answer | What it did |
|-|-|-|
| 21 Feb – 3 Mar 2028 | 29 weeks, to 4 Apr 2028 | **7 weeks 3 days,** to 5 Nov 2027. That leaves 37 of her reserved days and 70 shared days unused, and the papers are "Ready to sign" with no warning. |
| 31 Jan – 4 Feb 2028 | 30 weeks, to 11 Apr 2028 | **4 weeks 3 days,** which breaks her 6 weeks of recovery and has to be fixed. |

Typed by hand, each right answer empties the pool, with nothing unpaid and nothing to fix. So none of README.md's reasons for Fit to stop comes sooner. Fit also turns those exact 29 weeks into 7 weeks 3 days. With the break on 20 – 31 Dec 2027, it rightly gives 29 weeks. The form's preview does show the new dates.

**2. A double click on a job's Remove button removes the next job too, and "Bring it back" only returns that one.**
- Input: on a first visit, open Your family, and double-click the bin beside Jonas's first job, Nordlys Arkitekter. Then press **Bring it back**.
- The right answer: only that job goes, and the button brings it back. That's what the message says, "The job was removed", and a double click on a period's bin removes only one period.
- What it did: both jobs went, with one message. The button brought back Bryggen Fagskole alone, and the papers were "Ready to sign" with no notice to Nordlys Arkitekter. The toolbar's Undo still gets it back, until the page is reloaded.

### For the owner to decide

- **Should the browser's own Print work on a draft?** README.md says that drafts can't be printed. Only the page's button is off, and the print layout still has the whole paper, with its Draft stamp.
- **Should Shift+← shorten a period that has no days?** Give Plan D's mother 48 weeks, and press it five times on the partner's dashed mark. The mark has no end to drag and doesn't change, but the 17 weeks are saved as 16.
- **Should a very short bar open at a click?** The page says "Click a period to change it", but a click on the middle of a bar of 1 or 2 days does nothing, in a window 1,280 pixels wide. The list's Change button is the way round it.
