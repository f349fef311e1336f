# Notes

## Rules that must always hold

### Who may see and do what
- A visitor who isn't signed in sees only the sign-in form.
- Anyone may join, but can't hand in nights until a harbormaster gives them a berth. Until then, all that they learn of the harbor is its name, its terms and whether tonight is recorded.
- An owner sees their own notices, nights, credit, balance and payments. For a night that they were away, they also see how many visitors stayed, how many berths were vacated and their own place in the queue. They never see who else is away, anyone else's credit or payments, or a payout's total.
- A harbormaster sees everyone's notices, credits and payments. Only a harbormaster can give out berths, change the harbor's settings, accept or return a notice, record visitors, make or download a payout, and cancel a payment.
- Settings lists every change of terms, newest first, with who made it and when. Only harbormasters see that list, and nothing on it is rewritten or removed.
- A harbormaster may keep a berth. But while a night is on one of their own notices, waiting or accepted, they can't record it, correct it or strike anyone else from it. That goes for administrators too.
- An administrator is a harbormaster who can also give out roles.

### Notices
- Only I can hand in nights for my berth, and only from tonight on.
- A berth has one owner, an owner has one berth, and neither counts twice in one night. Someone with two boats needs an account for each.
- A notice is accepted or returned once, and is never accepted by the person who handed it in.
- A notice can't be reworded, backdated, deleted or given more nights, so nobody jumps the queue.
- A new notice goes to the back of the queue. "Earliest" is the order in which the server saved them, even if they have the same time or its clock was set back.
- A night is waiting or accepted just as its notice is, and lies within that notice's dates. A returned notice has no nights.
- I only lose a night if I withdraw it, it's struck, its notice is returned or my berth is released before it has passed.
- A return covers just the nights that it answered. Those that were withdrawn before it stay withdrawn.
- A strike, a return or the loss of nights by a release is final. The owner sees who struck a night or released the berth, and when.
- My list shows a night as returned only if a harbormaster returned it, and as withdrawn only if I withdrew it.
- Once a night's visitors are recorded, nobody can add it to a notice or take it off one.

### Trips
- A trip begins as one notice, and each change of dates that gains nights adds a notice to it, for just those nights. Its dates run from the first to the last night that it still has, waiting or accepted.
- Only I can change the dates of my trips, and only while they have a night.
- A change of dates is saved whole or not at all.
- A night within both the old dates and the new stays as it was, with its answer and its place in the queue. If it was off the trip, it stays off. A night that's only within the old dates is withdrawn.
- A night that's only within the new dates is gained. It goes to the back of the queue, and earns nothing unless a harbormaster accepts it. Returning it takes away no accepted night.

### Rebates
- A night isn't recorded before 17:00 on its date, by the harbor's clock, or while a notice for it is waiting. A recorded night is never reopened.
- Only visitors beyond the guest dock's capacity earn a rebate, and no more of them than there are vacated berths.
- Each of those visitors earns the owners' percentage of the nightly fee, rounded down to a cent. A harbormaster sets the capacity, the fee and the percentage.
- A night's rebate is split equally among everyone whose notice for it was accepted. Leftover cents go one each to the notices that were handed in first. No cent is lost or made up.
- New terms apply from the night of the date on which they're saved, in the time zone that's saved with them.
- A night is first recorded with the last terms that were saved on or before its date, however late that's done. Nights before the harbor's first terms have those.
- A recorded night keeps its terms when the settings change. It can only be changed by a correction, which keeps the earlier entry and never changes who shares the rebate.
- Credit that has been earned never changes its currency. While any recorded night of any season has a rebate above zero, and for good once there's a payout, a save that changes the currency is refused whole, with the reason.
- My season's credit is the sum of my shares of that season's nights.

### Payouts
- My balance is my shares from all seasons, less my payments that aren't canceled. Below zero I'm overpaid. That's never asked back, but comes off later credit, also in another season.
- A payout's last night has passed, by the harbor's clock, and isn't earlier than the previous payout's.
- I'm due my shares of all recorded nights up to and including that one, less all that I've been paid. That holds if I'm disabled or have no berth.
- No cent is paid twice. A payment is above zero, is exactly what was due and confirmed, and never takes my paid total above what I've earned by then.
- Nobody is paid unless a harbormaster presses Pay, by pointer or keyboard, with them ticked. An owner who is left out stays unticked, also after a payout or a visit to another screen, until the harbormaster ticks them, reloads or signs in again.
- If an included owner's amount has changed since the preview, nothing is saved. A payout with nobody in it is refused.
- Nobody makes or cancels a payment to themselves, and a request that includes their own line is refused whole. That goes for administrators too.
- Payouts are numbered from 1 without gaps. One is never changed or removed, except that each payment can be canceled once, with a reason. Who canceled it, when and why stay in the record.
- A night that has been paid for can still be corrected. Before that's saved, the form shows whom it would leave overpaid, and by how much.

### Screens
- On a phone, no amount is cut off or overprinted, in any currency.

## Other rules
- A night goes by the date on which it begins, in the harbor's time zone. That's UTC until the harbor is set up, and no night can be recorded before then.
- Until 17:00 the desk says that tonight can't be recorded, and points to last night if that's unrecorded. A desk that's left open offers the form at 17:00.
- A notice is one run of nights, which ends at most 365 days ahead. If any of them can't be handed in, the whole notice is refused. The same goes for withdrawing several nights.
- An owner can hand in at most 2,000 notices in any 365 days, counting those that were withdrawn or returned, and each change of dates that gains nights.
- A night that has passed can't be handed in, but can be withdrawn until it's recorded.
- A night that's withdrawn, returned, struck or lost by a release can be handed in again until it has passed, and goes to the back of the queue.
- Returning a notice takes a reason, which the owner sees. The owner is mailed when a notice is accepted or returned.
- A change of dates is refused whole, with the reason, if its last night is before its first, if it would drop or gain a recorded night, or if a night that it would gain has passed, is more than 365 days ahead, is on another of the owner's trips or couldn't be handed in for another reason. An owner with no berth can only shorten a trip. Saving the same dates does nothing.
- If a trip's dates have changed since its form was opened, as after a return, the save is stopped once and the owner is shown the present dates.
- The desk asks about each change's gained nights together, with the trip's earlier dates and its note. They get one answer and one mail, apart from any other nights of that trip that are waiting.
- An owner's list shows each trip once, with its present dates, what it has earned, and which nights are waiting, withdrawn, struck, returned or lost by a release. A return and its reason, or a release, is shown until that trip has gained all of its nights again. It keeps the trip among the current ones until all of the trip's nights have passed. A trip with no nights left goes by the dates that were last handed in for it. It's marked "Berth released" if a release took any of those nights, or else "Returned" if any were returned, and its heading then spans just the nights that went that way.
- Each notice that was saved before dates could be changed is a trip of its own.
- If a boat is in its berth after all, the harbormaster can strike that night from an accepted notice, until the night is recorded. A strike that was saved before strikes were signed shows no author or time.
- An entry, a strike, a release and a change of terms show their author's present name, and their time by the reader's clock.
- On a night of their own, a harbormaster is told that another has to record or correct it, or that they can withdraw theirs if it's unrecorded. They can still strike themselves, answer other owners' notices, release berths and change the terms.
- When an owner moves to another berth, their open nights from tonight on move with them. When their berth is released, they lose those nights, and keep what they've earned. Giving the berth back restores none. If a notice still has earlier nights waiting, the desk names those that the release took.
- A disabled account keeps its berth and its nights, and earns until a harbormaster releases the berth.
- If a new time zone takes the harbor's date back, a night that had passed stays with the berth that it was for. That berth's next owner can't hand the night in, or be moved there while they have it.
- "a1" and "A1" are the same berth.
- An unrecorded night's sheet shows and previews the terms that it will get.
- A correction keeps the night's own terms, unless the harbormaster asks for today's, which are the ones that Settings shows. It's refused if the night or today's terms have changed since they were shown. Owners can see that a night was corrected.
- A correction's form names each owner of that night whose balance would be below zero, with all that they'd then be overpaid. If that's no longer what the form showed, as after a new payout, the correction is refused and the new figures are shown.
- A season is a calendar year, and is never closed. Its credit is what was earned, whether or not that has been paid.
- Money moves outside the app. The harbormaster downloads a season's credits for the bookkeeper, with each owner's email address after their name, also if they're disabled or have no berth now.
- A lone harbormaster isn't paid until there's a second. Money that was paid before there were payouts is entered by making one.
- The Payouts screen has the balance of everyone who has a berth, or has been away on a recorded night.
- A preview starts with last night, or with the night that was last chosen, until a reload or a new sign-in. It lists everyone who is due more than zero, and warns of each unrecorded night up to its date that's on a notice, waiting or accepted. Those go into a later payout once they're recorded.
- A payout's note is optional, has up to 300 characters and is shown to the owners that it pays. It's cleared from the form once that's saved. A cancellation's reason has up to 300 too.
- A payout whose payments have all been canceled still counts as the previous one, and still fixes the currency.
- A payout keeps every name and address as it was when it was made, also its author's, and a cancellation keeps its author's name. Times are shown by the reader's clock.
- A payout's download has the heading `Payout,Owner,Email,Amount (USD),Status`, in the harbor's currency, and a row for each payment, `paid` or `canceled`. It's sorted by name, without regard to case or accents, and then by address.
- An owner is mailed the amount of each payment and cancellation, even if their account is disabled. They aren't shown a payout's number, which would tell them of other people's.
- The terms are the guest dock's capacity, the fee and the owners' percentage. A save that leaves those three as they are isn't a change of terms, so a new time zone by itself moves none. In data that was saved before changes were listed, the terms that it had count as the first, with no author or time.
- While the currency can still be changed, a new one converts no fee, so earlier terms keep their figures in it.
- A calendar's day that's too narrow for its amount leaves out the currency, and shows none of the figure if that still doesn't fit.
- A night has at most 999 visitors, and a fee is at most 10,000.
- Everyone can change their own name.
