# Notes

## Rules that must always hold

### Who may see and do what
- A visitor who isn't signed in sees only the sign-in form.
- Anyone may join, but can't hand in nights until a harbormaster gives them a berth. Until then, all that they learn of the harbor is its name, its terms and whether tonight is recorded.
- An owner sees their own notices, nights, credit, balance and payments. For a night that they were away, they also see how many visitors stayed, how many berths were vacated and their own place in the queue. They never see who else is away, anyone else's credit or payments, or a payout's total or number.
- A harbormaster sees everyone's notices, credits and payments, and every change of terms. Only a harbormaster can give out berths, change the settings, answer a notice, strike or record a night, make or download a payout, and cancel a payment. An administrator is a harbormaster who can also give out roles.
- A harbormaster may keep a berth, but never accepts their own notice, and never makes or cancels a payment to themselves. While a night is on one of their own notices, waiting or accepted, they can't record it, correct it or strike anyone else from it.

### Notices and trips
- Only an owner hands in nights for their berth, or changes the dates of their trips. A night that has passed can't be handed in.
- A berth has one owner, an owner has one berth, and neither counts twice in one night.
- A new notice goes to the back of the queue, which is the order in which the server saved them, whatever its clock said. A notice can't be reworded, backdated, deleted or given more nights.
- A notice is accepted or returned once. A night is waiting or accepted just as its notice is, and lies within that notice's dates. A returned notice has no nights.
- A night only comes off a notice if its owner withdraws it, or a harbormaster takes it: by striking it, by returning the notice, or by releasing the berth before the night has passed. That's final, and covers just the nights that were still on the notice. The owner's list says which of those happened, with a return's reason, and with who struck the night or released the berth, and when.
- Once a night's visitors are recorded, nobody can add it to a notice or take it off one.
- A trip begins as one notice. Its dates run from the first to the last night that it still has, waiting or accepted, and can be changed for as long as it has one.
- A change of dates is saved whole or not at all. A night within both the old dates and the new stays as it was, on the trip or off it, with its answer and its place in the queue. A night that's only within the old dates is withdrawn. The nights that are only within the new are gained by a new notice, which is answered by itself.

### Rebates
- A night isn't recorded before 17:00 on its date, by the harbor's clock, or while a notice for it is waiting.
- Only visitors beyond the guest dock's capacity earn a rebate, and no more of them than there are vacated berths. Each earns the owners' percentage of the nightly fee, rounded down to a cent.
- A night's rebate is split equally among everyone whose notice for it was accepted. Leftover cents go one each to the notices that were handed in first. No cent is lost or made up.
- An owner's credit for a season is the sum of their shares of its nights, paid or not.
- A night is first recorded with the last terms that were saved on or before its date, however late that's done. A save's date is by the time zone that's saved with it. Nights before the harbor's first terms have those.
- Each change of terms is kept, with who made it and when, and is never rewritten or removed.
- A recorded night only changes by a correction, even after it has been paid for. A correction keeps the earlier entry, and never changes who shares the rebate. Before it's saved, its form shows whom it would leave overpaid, and by how much.
- Credit that has been earned never changes its currency. While any recorded night of any season has a rebate above zero, and for good once there's a payout, a save that changes the currency is refused whole, with the reason.

### Payouts
- An owner's balance is their shares from all seasons, less their payments that aren't canceled. Below zero they're overpaid. That's never asked back, but comes off later credit, also in another season.
- A payout's last night has passed, by the harbor's clock, and isn't earlier than the previous payout's.
- An owner is due their shares of all recorded nights up to and including that one, less all that they've been paid. That holds if they're disabled or have no berth.
- No cent is paid twice. A payment is above zero, is exactly what was due and confirmed, and never takes an owner's paid total above what they've earned by then. A payout is refused whole if an included amount has changed since the preview, or if it includes nobody, or its own author.
- Nobody is paid unless a harbormaster presses Pay, by pointer or keyboard, with them ticked. An owner who is left out stays unticked, also after a payout or a visit to another screen, until the harbormaster ticks them, reloads or signs in again.
- Payouts are numbered from 1 without gaps. One is never changed or removed, except that each payment can be canceled once, with a reason. Who canceled it, when and why stay in the record.

### Screens
- On a phone, no amount is cut off or overprinted, in any currency.

## Other rules

### People and berths
- Everyone can change their own name. An entry, a strike, a release and a change of terms show their author's present name, while a payout and a cancellation keep every name and address as it was. Times are shown by the reader's clock.
- "a1" and "A1" are the same berth. Someone with two boats needs an account for each.
- When an owner moves to another berth, their open nights from tonight on move with them. When their berth is released, they lose those nights and keep what they've earned. Giving the berth back restores none.
- A disabled account keeps its berth and its nights, and earns until a harbormaster releases the berth.
- If a new time zone takes the harbor's date back, a night that had passed stays with the berth that it was for. That berth's next owner can't hand the night in, or be moved there while they have it.

### Notices and trips
- A night goes by the date on which it begins, in the harbor's time zone. That's UTC until the harbor is set up.
- A notice is one run of nights, which ends at most 365 days ahead. An owner can hand in at most 2,000 in any 365 days, counting those that were withdrawn or returned, and each change of dates that gains nights.
- A notice, a withdrawal or a change of dates is refused whole, with the reason, if any of its nights can't be handed in or withdrawn, or if its last night is before its first. So an owner with no berth can only shorten a trip. Saving the same dates does nothing.
- Until a night is recorded, its owner can withdraw it, even if it has passed, and a harbormaster can strike it from an accepted notice. However it came off, it can be handed in again until it has passed.
- If a trip's dates have changed since its form was opened, as after a return, the save is stopped once and the owner is shown the present dates.
- The desk asks about the nights that a notice still has, and names those that were withdrawn or that a release took. For a change of dates, it also shows the trip's earlier dates and its note.
- An owner's list shows each trip once, with its present dates, what it has earned and which nights are waiting. A return or a release is shown until the trip has gained all of its nights again, and keeps the trip among the current ones until all of the trip's nights have passed.
- A trip with no nights left goes by the dates that were last handed in for it. It's marked "Berth released" if a release took any of those nights, or else "Returned" if any were returned, and its heading then spans just the nights that went that way.

### Terms and recorded nights
- The terms are the guest dock's capacity, the fee and the owners' percentage. Settings lists each change of them, newest first. A save that leaves those three as they are isn't a change, so a new time zone by itself moves none.
- A new currency converts no fee, so earlier terms keep their figures in it.
- A night has at most 999 visitors, and a fee is at most 10,000.
- No night is recorded until the harbor is set up. An unrecorded night's sheet shows and previews the terms that it will get.
- Until 17:00 the desk says that tonight can't be recorded, and points to last night if that's unrecorded. A desk that's left open offers the form at 17:00.
- On a night of their own, a harbormaster is told that another has to record or correct it, or that they can withdraw theirs if it's unrecorded.
- A correction keeps the night's own terms, unless the harbormaster asks for today's, which are the ones that Settings shows. Owners can see that a night was corrected. A correction that changes nothing isn't saved.
- A correction's form names each owner of that night whose balance would be below zero, with all that they'd then be overpaid. If those figures, the night or today's terms have changed since they were shown, the correction is refused and the new ones are shown.
- A calendar's day that's too narrow for its amount leaves out the currency, and shows none of the figure if that still doesn't fit.

### Credits and payouts
- A season is a calendar year, and is never closed. The download of its credits has each owner's email address after their name, also if they're disabled or have no berth now.
- The Payouts screen has the balance of everyone who has a berth, or has been away on a recorded night.
- A preview starts with last night, or with the night that was last chosen, until a reload or a new sign-in. It lists everyone who is due more than zero, and warns of each unrecorded night up to its date that's on a notice, waiting or accepted. Those go into a later payout once they're recorded.
- A lone harbormaster isn't paid until there's a second. Money that was paid before there were payouts is entered by making one.
- A payout's note is optional, has up to 300 characters and is shown to the owners that it pays. It's cleared from the form once that's saved. A cancellation's reason has up to 300 too.
- A payout whose payments have all been canceled still counts as the previous one, and still fixes the currency.
- A payout's download has the heading `Payout,Owner,Email,Amount (USD),Status`, in the harbor's currency, and a row for each payment, `paid` or `canceled`. It's sorted by name, without regard to case or accents, and then by address.

### Mail
- An owner is mailed the answer to each notice, unless their account is disabled. They're mailed the amount of each payment and cancellation even if it is.
