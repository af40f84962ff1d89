# Reviews

## 8 Jan 2027, of 7cad8fc

I drove the page in Chromium with real keys and a mouse, and found two bugs. Every plan below is due on 15 Sep 2027, at 100% pay, with full leave. Plan D is the one in the ticket: the mother has 3 weeks until the birth and 28 weeks from it, and the partner follows for 17 weeks, ending by 31 Jul 2028.

**What I tried, and found right.** For 400 generated plans, with followers, paid days, part time, latest last days and real births, I compared the dates, the reasons to stop and the allowances with a model of my own. I also tried latest last days on weekends and before a period starts, plans due in 2000 and 2099, dragging cut and empty bars, removing a leader and bringing it back, two tabs, whole and broken links, Undo after a link and after Start over, markup in an employer's name, and the print layout. With 150 chained periods of set lengths, no step took over 3 seconds.

### Bugs

**1. "Fit to the paid days left" can cost the other parent pay, leave a period with no days, or make an overlap.** README.md says that it stops before each of those. In each case here, open the mother's long period, press Fit and save. The form's preview does show the harm.

| The plan | The right answer | What it did |
|-|-|-|
| The mother has fixed dates, 25 Aug 2027 – 25 Jan 2028. The partner follows for 20 weeks. | She ends on 14 Mar 2028, which empties the pool with nothing unpaid. | She ends on 4 Apr 2028, and **the partner has 15 unpaid days,** 2 – 22 Aug. |
| The mother has 3 weeks until the birth and 20 from it. The partner has 2 weeks from the birth, and also follows her for 8, ending by 31 Mar 2028. | 28 weeks 2 days, which leaves the follower a day. | 31 weeks. **The partner's 8 weeks become "No days",** with "Nothing to fix". |
| The same, but with no latest last day, and the partner also has 17 Apr – 12 May 2028 fixed. | 22 weeks 3 days, so that the follower ends on 14 Apr. | 24 weeks 3 days. **The partner has two periods at once** on 17 – 28 Apr, which has to be fixed. |
| Plan D, with 15 weeks for the partner, who also has 2 weeks from the birth. The mother follows the 15 weeks as long as the paid days last, ending by 31 Jul 2028. | 28 weeks 4 days, which leaves her last period a day. | 29 weeks, and **"No days are left for this period".** |

The first comes out right if her 3 weeks before the due date are a period of their own, and the second if the partner has no leave at the birth.

**2. A mistyped latest last day is erased without a word, and the period is saved with none.**
- Input: in Plan D, open the partner's period and change the month of "Latest last day" from July to June, which makes it 31 June. Press **50%**, and then **Save period**. The same happens with a two-digit year, as in 30 June 28, even if the period had no such date before. It also happens with "Fixed dates", "Tied to the birth", "As long as the paid days last" or Fit in place of 50%.
- The right answer: the form refuses to save until the date is put right or cleared. The ticket says that it takes a date from 2000 to 2099 and "refuses any other", and it does refuse these if Save is pressed at once.
- What it did: the preview gave no error, the button emptied the field, and the period was saved with no latest last day. The 31 Jul 2028 that it had is gone too, so the leave can run past the start of daycare.

### For the owner to decide

These all keep to README.md, but could hurt a user.

- **Should the slider warn of a birth that costs reserved days?** Give Plan D's partner 15 weeks, ending by 11 Jul 2028. A birth 3 weeks late cuts off 15 reserved days. "What moves" shows that, but the whole slider says "no new warnings".
- **Should the time between the end of leave and a latest last day be a gap?** In Plan D, a birth 8 weeks early ends all leave on 30 May 2028, two months before daycare, and the page says "There would be no overlaps, gaps or unpaid days."
- **Should a period that no birth can give any days get a warning?** With 31 Jul 2027 typed for 2028 in Plan D, the list says "No days", but the papers are "Ready to sign" with no warning, no leave for the partner and no notice to the partner's employer.
- **Does a standby notice say enough?** With 46 weeks for the mother and 15 for the partner in Plan D, the partner's notice only says "Up to 31 Jul 2028, if the birth leaves room". It gives no start or length, though a birth 8 weeks early would make that 39 days from 7 Jun. This bears on README.md's open question.
- **Should refused hours get a message?** In a browser that's set to English, "18,75" goes back to 37.50 when the field is left, and nothing says so. In one that's set to Norwegian, it's taken.
- **Should one bad period lose a whole saved plan?** It gives way to the example, and its text is kept only under a key that the page never offers. I could only cause this by editing the saved text.

### What's called proved

I changed a scratch copy so that `Period.place` ignored every wait and all days kept back. All 204 claims were still proved, though tests failed. README.md called both rules proved, and now says which part is. It also now says that a drag's distance is only tested, that a period with no days counts in the exception to "it stops only for these reasons", and that Fit's generated plans have no followers.
