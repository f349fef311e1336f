# Reviews

Bugs 2, 5, 6, 7, 8 and 10 below have since been fixed, as has the second half of bug 3, and an owner now sees who released their berth. Bugs 1, 4 and 9, and the first half of bug 3, are still open.

## 2027-01-09, after "Change the dates of a trip" (4f3b58a)

I found no lost data, wrong money or way into someone else's rows. The bugs are all in what an owner is told about a trip.

### What I tried
- In scenes with the real page: changes of dates that meet returns, strikes, withdrawals, recorded nights and the mail; forms left open, canceled, reloaded and open in two tabs; odd fees and visitor counts; the page's preview against the saved shares, with leftover cents; inviting someone who has an account, and joining while invited; and a phone's width.
- On the built server: 12 owners made about 8,000 random changes of dates at once while two desks accepted them, with three `kill -9`s. Every trip matched a separate model, and each change that was cut off was saved whole or not at all. Also a stranger's, another owner's and the administrator's change, the years 0 and 9999, and a formula as a name in the download.
- I didn't try old data or a backup.

### Bugs, worst first
Each starts on March 1, 2027, as the ticket's cases do, with Ann's March 10 to 14 accepted.

**1. The mail says "accepted" of a date that wasn't.**
- Input: Bo hands in March 3 to 8, and changes it to March 6 to 8 before it's answered. He hands in March 3 and 4 as a second trip. The harbormaster accepts the first trip.
- Right: the mail names March 6, since a trip's dates run from the first night that it still has. His only trip that starts on March 3 is still waiting.
- Seen: "Your notice starting March 3 was accepted". When the second trip is then returned, he gets "Your notice starting March 3 was returned". Neither mail names March 6, and they seem to answer the same notice.

**2. Nights that an owner withdrew are shown as returned, and the return doesn't go away.**
- Input: Ann changes her last night to March 20, and then to March 16. The desk asks about March 15 and 16, and the harbormaster returns those with "Dredging". She changes her last night to March 16 again, and that's accepted.
- Right: after the return, "Returned: Mar 15 – Mar 16", with March 17 to 20 still withdrawn. After the acceptance, no return and no reason. NOTES.md says that the list shows which nights are withdrawn or returned, and shows a return until all of its nights have been gained again.
- Seen: "Withdrawn: Mar 17 – Mar 20" turns into "Returned: Mar 15 – Mar 20". After the acceptance she still has "Returned: Mar 17 – Mar 20" and "The harbormaster says: Dredging", about nights that the harbormaster never answered.
- A first notice does it too. Bo's March 3 to 20, cut to March 6 and 7 and then returned, is listed as "Mar 3 – Mar 20, Returned", with nothing withdrawn.

**3. A trip that was moved and then withdrawn gets an answer that its dates never had.**
- Input: March 10 is struck. Ann changes the trip to March 20 to 22, and withdraws those three while they're waiting.
- Right: it isn't marked Accepted. Nobody accepted March 20 to 22, and she has no night left.
- Seen: "Mar 20 – Mar 22" with a green "Accepted", among her current notices. Only the small print says that they're withdrawn.
- The other way round: Bo's accepted March 3 and 4 gains March 5, which is returned. He moves the trip to March 20 to 22, which is accepted, and then withdraws it. It's listed as "Mar 20 – Mar 22" with a red "Returned".

**4. A trip of more than a year reads as one of a few days.**
- Input: on March 14, Ann changes her last night to March 13, 2028, and that's accepted.
- Right: her list shows the trip's present dates, March 10, 2027 to March 13, 2028.
- Seen: "Mar 10 – Mar 13, 2028". In January 2028 it's "Mar 10 – Mar 13", as if it hadn't begun. Only "370 nights" below it says otherwise.

**5. On a phone, the waiting nights run off the screen.**
- Input: Ann changes the trip to March 3 to 31, and withdraws March 6, 20 and 26. Her screen is 390 pixels wide.
- Right: she can read which nights are waiting, and the page fits.
- Seen: "Waiting: …" stays on one line, and makes the page about 600 pixels wide. The last two of its five runs are off the screen.

### For the owner to decide
I saw each of these, and each follows the rules as they're written.
- **A trip that has begun can't be moved.** With March 10 recorded, Ann's change to March 12 to 17 is refused whole. That's the open question in NOTES.md.
- **Until those nights are recorded, the same move forfeits them.** On March 12, with March 10 and 11 not yet recorded, Ann moves the trip to March 20 to 25. The two nights that she was really away are withdrawn, leave the desk's reminder and can't be handed in again. The form doesn't say which nights will go.
- **A move that's returned leaves nothing.** Ann moves to March 20 to 24, and that's returned. Her accepted March 10 to 14 are gone, and the trip can't be changed back. She has to hand them in again, at the back of the queue.
- **A struck night can come back unnoticed.** March 14 is struck, and Ann sets her last night to March 14 again. The desk asks about it as a new night, with no word of the strike. Once it's accepted it earns $20.00, while her list still says that her berth was in use.
- **Recording the last night hides the trip.** Ann is typing a later last night when March 14 is recorded. Her form closes, with a notice of what she had typed, and the trip moves under "Past and withdrawn notices". That's the evening on which she's likeliest to need it.

The payouts ticket kept the next three. They're here for what they allow.
- **A harbormaster can still take a night for himself.** Hal, Ann and Bo have March 10. Hal returns Bo's notice, releases Ann's berth and gives it back, and sets the fee to $400 at 100%. The administrator records 7 visitors, and Hal alone gets $400.00. Ann's whole trip just says "Withdrawn", as if she had done it, and no screen says who released her berth.
- **A payout can be made in another's name.** Hal renames himself Admin, makes a payout and takes his own name back. The record says "Made by Admin" for good. His account is saved with it, but no screen shows that.
- **Tonight can still be closed at breakfast.** At 09:00 a harbormaster sets the zone to Asia/Tokyo, records tonight and sets it back. Bo can't hand the night in, and Settings lists no change.

## 2027-01-09, a second look (25efa61)

This one looked where the first didn't: at payouts, old data, the mail relay, accounts and other currencies. I found no lost data, wrong sum or way into someone else's rows. But the Payouts form can save a payment that nobody meant, and that can't be undone. The five bugs above are still open, and I didn't try them again.

### What I tried
- Old data: I built four earlier releases (4f1474b, 545a372, e9cb082 and 3071afb), filled each, killed it and started today's on its folder. Credits, strikes, sessions and invitations all came through, as did the mail that 545a372 had queued. Each earlier release refused the data once a trip had gained nights, and harmed nothing.
- The data folder: each of the store's files cut in half or removed, after a stop and after `kill -9`; a link to the folder; and a second server on it. It either had every notice or refused to start.
- Mail through a relay that was down or refused an address, and with no relay set.
- Size: 300 owners with year-long notices, 60 payouts, and a trip that gained nights 1,999 times. No read that I timed took over 0.2 s, and a restart took about 1 s.
- Accounts: a harbormaster acting on an equal, an administrator and their invitations, and being demoted or disabled with a screen open.
- In scenes with the real page: payouts by keyboard, with Back, a reload and a bad network; a night or the settings changed under an open form; midnight, New Year and the start of summer time; fees typed in German and French; and the main screens on a phone, in kroner.
- I couldn't try a backup, since `stet deploy docker`, which writes out/backup, doesn't run with this copy of Stet.

### Bugs, worst first
The first three start from `unpaid_week` in src/payouts.tests, on the Payouts screen. It's March 5, Ann is due $26.67, Bo $26.66 and Cy $6.67, and March 4 isn't recorded. I saw those three in Chromium too.

**6. Enter on an owner's checkbox pays everyone.**
- Input: the harbormaster wants to leave Cy out. He moves to Cy's checkbox and presses Enter.
- Right: nothing is paid until he uses the Pay button. NOTES.md says that a payment is what was confirmed, and that a payout is never removed.
- Seen: with no question asked, "Payout 1: $60.00" is saved, with Cy in it. The most that he can do is cancel each payment, which stays in the record.

**7. A second press of Pay pays the owner who was just left out.**
- Input: he unticks Cy, and presses Enter on "Pay $53.33 to 2 owners". Half a second later he presses it again.
- Right: one payout, without Cy. A repeated press shouldn't confirm another list of owners.
- Seen: "Payout 1: $53.33" and "Payout 2: $6.67". As soon as the first is saved, Cy is ticked again and the same button, which still has the focus, pays him. A double click was ignored, but a second click 0.1 s after the save wasn't.

**8. An owner who was left out is put back in without a word.**
- Input: he unticks Cy, follows the preview's own link "Record Thu, Mar 4", records 7 visitors and goes Back.
- Right: Cy is still left out, or the page says that the choice was lost, as it does for a typed note.
- Seen: Cy is ticked, and the button is "Pay $80.00 to 3 owners". Ann's amount has just risen, so a new total is no warning. Opening Cy's credit from the balances and going Back does it too, and also puts a last night of March 1 back to March 4.

**9. After a mail outage, an owner's last mail says the opposite of what happened.**
- Input: Ann is paid $20.00. The relay goes down, answering 421, and her payment is canceled. After 40 seconds the relay is back, and she's paid again.
- Right: she can tell from her mail that she's paid, by its order or by what it says.
- Seen: "A payment to you of 20.00 USD was made" twice, and 23 seconds later "A payment to you of 20.00 USD was canceled". Each is dated when it was sent, and none says when or which payment. The other way round, a payment that's made in the outage and canceled after it ends with "was made". A disabled owner has only the mail to go by.

**10. On a phone, amounts in kroner are cut off or overprinted.**
- Input: the harbor is in NOK, with room for 2 and 75% of 650. Three owners are away, and March 1 to 25 are each recorded with 9 visitors. The screen is 390 pixels wide, and the browser is in US English.
- Right: the figures can be read. NOK is one of the currencies that Settings offers.
- Seen: the logbook shows each night's NOK 1,462.50 as "NOK 1,46", and the month's total runs off the screen. Ann's credit of NOK 12,187.50 is printed over the "25 of 25" beside it, and her calendar has "OK 487.5". The total on Credits is overprinted too. Even CHF 20.00 is clipped on her calendar.

### For the owner to decide
I saw each of these, and each follows the rules as they're written.
- **A mistaken payout fixes the earliest date for good.** After one through March 4 whose payments are all canceled, one through March 2 is refused. The form starts with last night, so one slip in January rules out a payout through December 31.
- **A correction that takes a whole share is hidden.** Ann has been paid, and March 2 is corrected to 6 visitors. She's "$20.00 overpaid", but the night has left her table, and nothing says "Corrected". It's behind "Also show 2 nights that earned nothing".
- **Mail that can't be sent is only in the log.** The relay refused Cy's address, so he was never told of his payment. The form says "Each owner is mailed their amount", and the record has no sign of it.
- **One berth can be given out twice under two spellings.** With Ann in "A1", Bo can be given "A 1", "A01", or "A1" with an invisible character pasted after it. Both count as vacated, so 8 visitors earn $40.00 and not $20.00.
