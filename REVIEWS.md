# Reviews

## 2027-01-09, after "Change the dates of a trip" (4f3b58a)

I found no lost data, wrong money or way into someone else's rows. The bugs are all in what an owner is told about a trip.

### What I tried
- In scenes with the real page: changes of dates that meet returns, strikes, withdrawals, recorded nights and the mail; forms left open, canceled, reloaded and open in two tabs; odd fees and visitor counts; the page's preview against the saved shares, with leftover cents; inviting someone who has an account, and joining while invited; and a phone's width.
- On the built server: 12 owners made about 8,000 random changes of dates at once while two desks accepted them, with three `kill -9`s. Every trip matched a separate model, and each change that was cut off was saved whole or not at all. Also a stranger's, another owner's and the administrator's change, the years 0 and 9999, and a formula as a name in the download.
- I didn't try old data or a backup.

### Bugs, worst first
Each starts on March 1, 2027, as the ticket's cases do, with Ann's March 10 to 14 accepted.

**1. The mail says "accepted" of a date that wasn't.**
- Input: Bo hands in March 3 to 8, and changes it to March 6 to 8 before it's answered. He hands in March 3 and 4 as a second trip. The harbormaster accepts the first trip.
- Right: the mail names March 6, since a trip's dates run from the first night that it still has. His only trip that starts on March 3 is still waiting.
- Seen: "Your notice starting March 3 was accepted". When the second trip is then returned, he gets "Your notice starting March 3 was returned". Neither mail names March 6, and they seem to answer the same notice.

**2. Nights that an owner withdrew are shown as returned, and the return doesn't go away.**
- Input: Ann changes her last night to March 20, and then to March 16. The desk asks about March 15 and 16, and the harbormaster returns those with "Dredging". She changes her last night to March 16 again, and that's accepted.
- Right: after the return, "Returned: Mar 15 – Mar 16", with March 17 to 20 still withdrawn. After the acceptance, no return and no reason. NOTES.md says that the list shows which nights are withdrawn or returned, and shows a return until all of its nights have been gained again.
- Seen: "Withdrawn: Mar 17 – Mar 20" turns into "Returned: Mar 15 – Mar 20". After the acceptance she still has "Returned: Mar 17 – Mar 20" and "The harbormaster says: Dredging", about nights that the harbormaster never answered.
- A first notice does it too. Bo's March 3 to 20, cut to March 6 and 7 and then returned, is listed as "Mar 3 – Mar 20, Returned", with nothing withdrawn.

**3. A trip that was moved and then withdrawn gets an answer that its dates never had.**
- Input: March 10 is struck. Ann changes the trip to March 20 to 22, and withdraws those three while they're waiting.
- Right: it isn't marked Accepted. Nobody accepted March 20 to 22, and she has no night left.
- Seen: "Mar 20 – Mar 22" with a green "Accepted", among her current notices. Only the small print says that they're withdrawn.
- The other way round: Bo's accepted March 3 and 4 gains March 5, which is returned. He moves the trip to March 20 to 22, which is accepted, and then withdraws it. It's listed as "Mar 20 – Mar 22" with a red "Returned".

**4. A trip of more than a year reads as one of a few days.**
- Input: on March 14, Ann changes her last night to March 13, 2028, and that's accepted.
- Right: her list shows the trip's present dates, March 10, 2027 to March 13, 2028.
- Seen: "Mar 10 – Mar 13, 2028". In January 2028 it's "Mar 10 – Mar 13", as if it hadn't begun. Only "370 nights" below it says otherwise.

**5. On a phone, the waiting nights run off the screen.**
- Input: Ann changes the trip to March 3 to 31, and withdraws March 6, 20 and 26. Her screen is 390 pixels wide.
- Right: she can read which nights are waiting, and the page fits.
- Seen: "Waiting: …" stays on one line, and makes the page about 600 pixels wide. The last two of its five runs are off the screen.

### For the owner to decide
I saw each of these, and each follows the rules as they're written.
- **A trip that has begun can't be moved.** With March 10 recorded, Ann's change to March 12 to 17 is refused whole. That's the open question in NOTES.md.
- **Until those nights are recorded, the same move forfeits them.** On March 12, with March 10 and 11 not yet recorded, Ann moves the trip to March 20 to 25. The two nights that she was really away are withdrawn, leave the desk's reminder and can't be handed in again. The form doesn't say which nights will go.
- **A move that's returned leaves nothing.** Ann moves to March 20 to 24, and that's returned. Her accepted March 10 to 14 are gone, and the trip can't be changed back. She has to hand them in again, at the back of the queue.
- **A struck night can come back unnoticed.** March 14 is struck, and Ann sets her last night to March 14 again. The desk asks about it as a new night, with no word of the strike. Once it's accepted it earns $20.00, while her list still says that her berth was in use.
- **Recording the last night hides the trip.** Ann is typing a later last night when March 14 is recorded. Her form closes, with a notice of what she had typed, and the trip moves under "Past and withdrawn notices". That's the evening on which she's likeliest to need it.

The payouts ticket kept the next three. They're here for what they allow.
- **A harbormaster can still take a night for himself.** Hal, Ann and Bo have March 10. Hal returns Bo's notice, releases Ann's berth and gives it back, and sets the fee to $400 at 100%. The administrator records 7 visitors, and Hal alone gets $400.00. Ann's whole trip just says "Withdrawn", as if she had done it, and no screen says who released her berth.
- **A payout can be made in another's name.** Hal renames himself Admin, makes a payout and takes his own name back. The record says "Made by Admin" for good. His account is saved with it, but no screen shows that.
- **Tonight can still be closed at breakfast.** At 09:00 a harbormaster sets the zone to Asia/Tokyo, records tonight and sets it back. Bo can't hand the night in, and Settings lists no change.
