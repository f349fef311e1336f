# Nights Away From the Berth

This is a web app for one small harbor. Resident boat owners hand in notices of the nights that their berths will stand empty. The harbormaster accepts or returns each notice, and records how many visiting boats stayed each night. When the guest dock overflows, the owners who were away share a rebate from the visitors' fees.

Each owner sees their season's credit and how every night earned it. The harbormaster pays those credits in payouts. The money moves outside the app, which keeps each owner's balance and a record of every payment.

SPEC.md is the brief, and NOTES.md has the rules.

## Starting it

    ADMIN_EMAIL=you@example.com ADMIN_PASSWORD=a-long-password stet run --watch

Open http://127.0.0.1:8081 and sign in with that address and password. You're the first harbormaster. Mail is printed in the terminal, and the data is saved in the folder data/.

## From a notice to a credit

A night can't be recorded before 17:00 on its date. So that you needn't wait, this example changes the time zone to move the harbor's clock a day ahead. Start it with no data/ folder.

1. Open **Settings**, choose the time zone Pacific/Pago_Pago, and press **Save settings**. Leave the terms as they are: the guest dock takes 6 boats, and the owners get 50% of a $40 fee.
2. Open the same address in a private window, and press **Create an account**. Join as Ann, with ann@example.com and any long password. Enter the code that's printed in the terminal.
3. As the harbormaster, open **Berths** and press **Give a berth** beside Ann. Name the berth A1 and the boat Petrel, and save.
4. As Ann, pick the first day that the calendar offers, and press **Hand in 1 night**.
5. As the harbormaster, open **Desk** and press **Accept**.
6. Open **Settings** again, choose Pacific/Kiritimati, and save. That's 25 hours later, so Ann's night has passed.
7. Open **Desk**, and follow its link to record that night. Enter 7 visiting boats, and press **Record the night**.
8. As Ann, open **My credit**. She has earned $20.00, which is half of the fee of the one boat that didn't fit.

The harbormaster can now pay her on **Payouts**. To start afresh, stop the server and delete data/.

## What's proved

`stet prove` checks the proofs. They're about what the server works out and saves, and they trust Stet's store and its accounts. They don't show that a request which should work is accepted.

**The money**
- Only overflow visitors earn a rebate, up to the number of vacated berths. Each earns the owners' percentage of the fee, rounded down to a cent.
- A night's shares add up to its rebate exactly. They differ by at most a cent, and an earlier place in the queue never gets less. None is negative, or more than one visitor's fee.
- An owner's statement has a line for just the season's recorded nights on their notices, and its credit is the sum of those. Finding the notices, and counting each once, is only tested.
- The harbormaster's table gives an owner the same share of each night as their statement does, and its credits add up to the season's rebates.
- A balance is an owner's shares of all recorded nights, less their payments that aren't canceled.
- A payment is exactly what was due and confirmed, and never takes an owner past what they've earned. A later correction can still leave them overpaid. A cancellation takes back just that payment.
- A night is first recorded with the terms of its date, and is corrected with its own or with the ones that the form sent as today's. The number of visitors that's saved is the one that was sent.
- New terms change no earlier night's. The currency doesn't change while any night has a rebate, or once there's a payout.

**Notices and nights**
- Only an owner adds nights for their berth or to their trip. That takes a new notice, and is never for a night that has passed.
- A notice isn't reworded, backdated or deleted. It's answered once, by a harbormaster, and is never accepted by its owner.
- A change of dates drops the trip's nights that are outside the new dates, and gains those that are only within the new. It accepts no night, and touches no other.
- Nobody else takes a night from an owner, except a harbormaster who strikes it, returns its notice, or releases the berth before the night has passed. Which of those it was is saved for good. Making the owner's list from that is only tested.
- A night isn't recorded before 17:00 on its date, or while a notice for it is waiting. That's by the harbor's time zone, which any harbormaster can change.
- Everyone who counts on a recorded night was accepted for it, and nobody is added to it or taken off it afterwards.

**Harbormasters**
- Only a harbormaster changes the settings, gives out berths, strikes, records or corrects a night, or makes or cancels a payment.
- Nobody makes or cancels a payment to themselves. Nobody records or corrects a night that's on their own notice, or strikes another owner from it. They can still raise their share of it by returning a notice, releasing a berth or changing the terms.
- Payouts are numbered without gaps. Each one's last night has passed, and isn't before the previous one's.
- Each entry, strike, answer, night lost by a release, change of terms, payout and cancellation is kept, with its author's account and the true time. The screens show only a name, which anyone can change to match another's.

## What's checked on every change, but not proved

The server saves nothing if a change would break one of these.
- A new notice goes to the back of the queue.
- Neither an owner nor a berth counts twice in a night, and a berth has one owner.
- An owner hands in at most 2,000 notices a year.
- Only a harbormaster sets someone else's name.
- The harbor's time zone is one that the server knows.

## What's only tested

`stet test --scripts` runs the tests. They need Chromium, Node 22.15 or later, and Python 3.
- All that the screens, the mail and the downloads say is only tested. So is which date and hour it is at the harbor, and that a night's rebate comes from its latest entry.
- A paper ledger (src/model.tests) plays random fortnights against the server. They have to refuse the same requests, and agree on every trip, night, credit, preview and payment.
- That an owner can't see who else is away, or what they've earned or been paid, is tested by src/access.tests. It compares what outsiders are sent, but not mail or timing. It also searches for a request that gets a 500.
- Random sittings at the Payouts screen test that only Pay makes a payout, and only for those who are ticked.
- Amounts are measured on a screen 390 pixels wide, in every currency, but only in Chromium.
- Scenes try races, lost replies, crashes and restarts, and start on the data that five earlier versions wrote.

## Limits

These bugs are known.
- An answer's mail can name a first night that was withdrawn.
- A trip with a struck night that's then moved and withdrawn is marked Accepted.
- A trip of over a year leaves out its first year, so it reads as one of a few days.
- After a mail outage, mail about payments can come out of order.

The Payouts screen keeps who is left out, and a chosen last night, only in that tab. Typing an address counts as a reload and ticks everyone again, and so does deploying a new version.

Data from earlier versions still opens, but lacks what they didn't save.
- An old return is shown for every night that its notice asked for, even one that the owner had withdrawn. The exception is a night that was dropped by a change which also gained nights.
- Nights that an old release of a berth took are shown as withdrawn.
- An old strike shows no author or time. Nor do the terms that old data had, which count as the harbor's first.
- Each notice from before dates could be changed is a trip of its own.

## Putting it online

Stet's pages are still experimental. For a hosting service, run `stet release --verify --target x86_64-linux-gnu` and then `stet deploy docker`, which adds a Dockerfile and out/backup. Ship everything in out/, and give it these settings.
- HOST=0.0.0.0 serves other machines, and PORT is 8080 by default. HOSTS lists the names that people call it by, separated by commas, such as harbor.example.com. The server refuses any other, apart from an address or a local name such as localhost.
- STET_BEHIND_PROXY=https says that a proxy in front of it handles TLS. With no proxy, as on a local network, set it to `none`. Passwords and cookies then travel unencrypted.
- DATA is the folder that it saves in, which has to be on a disk that lasts. After the first start, set DATA_THERE=1, so that it won't start empty if that disk is missing.
- ADMIN_EMAIL and ADMIN_PASSWORD add an admin, and without one nobody is a harbormaster. Use an address that's yours, since its mail can reset the password. If no admin can sign in, a new address adds another. Admins can demote or disable each other.
- SMTP is the mail relay's HOST:PORT, and SMTP_LOGIN is user:password@HOST if it needs a login. MAIL_FROM is the sender's address, and SITE_URL is where a mail's links lead.

Back the data up with `out/backup --from FOLDER --to NEW_FOLDER`, and never with cp. Do that before you deploy a new release, since an earlier one may refuse the data afterwards.

## Finding your way

The server is in src/, the page is in site/src/, and share/ is used by both. AGENTS.md says where things go.

The page uses Stet's look, data_table and its pagination, dialog, toasts, menus, combobox, relative_time, avatar and icons. The calendars are written by hand, since this copy of Stet has no date picker. Trips, notices and people are plain lists and not data tables, since each row is a few lines of text with its buttons. So is a payout's preview, whose lines all have to be in view, start ticked and may be locked. Tabs are left out because each screen has an address, tooltips because owners are mostly on phones, and shortcuts because a day's work is a few clicks.
