# Nights Away From the Berth

A web app for one small harbor. Resident boat owners hand in the nights that their berths will stand empty, and can change a trip's dates later. The harbormaster accepts or returns each notice, and records how many visitors stayed each night. When the guest dock overflows, the owners who were away share a rebate, and each can see their season's credit and how every night earned it. The harbormaster pays those credits in payouts. The money moves outside the app, which keeps each owner's balance and a record of every payment.

SPEC.md is the brief. NOTES.md has the rules.

## Limits

- The Payouts screen keeps who is left out, and a last night that was chosen, in that tab only. They stay while the harbormaster visits the app's other screens. A reload or a new sign-in starts afresh, with everyone ticked, and so does an address that's typed into the browser, since that loads the page again. The page also reloads itself after a new version is deployed.
- Earlier versions didn't save which nights a return answered. Such a return is shown for every night that its notice asked for, even one that the owner had withdrawn. Only a night that had been dropped by a change which also gained nights can be told apart.
- Nor did they save anything about the release of a berth. Nights that were lost that way before this version are shown as withdrawn.

## Starting it

    ADMIN_EMAIL=you@example.com ADMIN_PASSWORD=a-long-password stet run --watch

Open http://127.0.0.1:8081 and sign in with those. You're the first harbormaster, and your desk says what to do next: set the harbor's terms, and give berths to the owners who join. Mail, such as the code that an owner needs to join, is printed in the terminal. The server also starts with no settings, but then has no harbormaster.

`stet test` runs the tests, and `stet prove` the proofs. The tests need Chromium and Node 22.15 or later, and `stet test --scripts` needs Python 3 too.

## What's proved

The proofs are about what the server saves and works out. What the screens, the mail and the downloads then say is only tested, and REVIEWS.md has the known mistakes there. The proofs trust Stet's store and its accounts, and don't show that a request which should work is accepted.

Given a night's terms, its visitors and how many owners were away (share/rebate.stet):
- Only overflow visitors earn a rebate, up to the number of vacated berths. Each earns the owners' percentage of the fee, rounded down to a cent. So the harbor never pays out more than those visitors' fees.
- The shares add up to the rebate exactly. They differ by at most a cent, and an earlier place in the queue never gets less than a later one. None is negative, or more than one visitor's fee.

Of a season's credit (src/queue.stet, src/access.stet and src/credits.stet):
- An owner's statement and the harbormaster's table give them the same place in a night's queue, and so the same share. That the queue is in the order of handing in is checked on every change, but not proved.
- A statement has a line for every recorded night of the season on the owner's notices, and for no other night. Its credit is the sum of its lines. Finding those notices, and counting each once, is only tested.
- Each credit in the harbormaster's table is the sum of that owner's shares, and the credits add up to the rebates of the season's recorded nights exactly.

Of balances and payments (src/dues.stet, src/balances.stet and src/payouts.stet):
- An owner has earned the sum of their shares of all recorded nights, and has been paid the sum of their payments that aren't canceled. Their balance is the difference. The Payouts screen is sent those figures for everyone who has earned anything.
- An owner is due their shares up to and including a payout's last night, less all that they've been paid, if that's above zero.
- A payout adds just the confirmed amount to each included owner's paid total, and nothing to anyone else's. It never pays an owner more than they've earned, though a later correction can leave them overpaid.
- A cancellation takes just that payment off its owner's paid total.

Of the terms (src/terms.stet):
- A date's terms are the last that were saved to begin on or before it, or else the harbor's first.
- New terms apply from tonight on, and change no earlier night's. If tonight is already recorded, it keeps the terms that it had.

Of a change of dates that's saved (src/notices.stet and src/access.stet):
- The old dates run from the first to the last night that the trip still has.
- The trip loses its nights that are outside the new dates, and gains every night that's only within the new. Every other night stays as it was, so a gap in the middle of the trip stays a gap.
- No night becomes accepted by it, and no other owner's night is touched.

Of every request that saves something, including any kind that's added later (src/rules.stet):
- Once a night is recorded, nobody is added to it or taken off it.
- A night isn't recorded before 17:00 on its date, or while a notice for it is waiting. That's by the harbor's time zone, which any harbormaster can change.
- Only a harbormaster records or corrects a night, and no earlier entry is lost.
- Only a harbormaster strikes a night from a notice, as when the boat is in after all. A strike is never changed or removed, though the owner can ask for that night again.
- Nobody records or corrects a night that's on one of their own notices, or strikes another owner from it. They can still raise their share of it by returning a notice, releasing a berth or changing the terms.
- A night is first recorded with the terms of its date, and is corrected with its own or today's. New terms begin with the date on which they're saved.
- Only an owner adds nights for their berth or to their trip. That takes a new notice, and is never for a night that has passed.
- No other owner can take a night away. A harbormaster can only do so by striking it, returning its notice, or releasing the berth before the night has passed.
- Each night that a harbormaster takes from another owner is saved as struck, returned or released. A night is only saved as returned or released by the request that takes it, so never after it was withdrawn, and that's never changed or removed. Making the owner's list from those is only tested.
- A notice isn't reworded, backdated or deleted. It's decided once, by a harbormaster. Nights are only accepted by a harbormaster who isn't their owner.
- Only a harbormaster makes a payout, and they're numbered from 1 without gaps. A payout's last night has passed, and isn't before the previous one's. It pays someone, and each payment is exactly what its owner was due.
- A payout is never changed or removed, except that a harbormaster can cancel each payment once.
- Nobody makes or cancels a payment to themselves.
- The currency doesn't change while any recorded night has a rebate, or once there's a payout.
- Only a harbormaster changes the settings or gives out berths. Each change of terms is kept, in order.
- Each entry, strike, answer, night lost by a release, change of terms, payout and cancellation is saved with its author's account and the true time. The screens show only a name, which anyone can change to match another's.

Of the saved rows, at a start and after every change (src/invariants.stet):
- Each night that an owner is away belongs to a notice of theirs, lies within its dates and hasn't been struck from it. A notice that changes a trip's dates has only nights that are outside the old ones.
- A night is accepted just when its notice is. A returned notice has no nights, and no notice has been accepted by its owner.
- Everyone who counts on a recorded night was accepted, so a gained night earns nothing without that.

The rules in those last two lists are also checked on every change, and a new release checks the second on all of the rows that it finds.

Of recording and correcting a night (src/nights.stet):
- The number of visitors that's saved is the one that was sent.
- A correction keeps the night's own terms. If it asks for today's, it gets the very ones that the form sent as today's.

## What's checked on every change, but not proved

- That only a harbormaster sets someone else's name.
- That a new notice goes to the back of the queue. src/nights.tests tries it with the clock set back, across restarts, and with notices at the same instant.
- That the harbor's time zone is one that the server knows. A new release checks that too, before it starts.
- That an owner hands in at most 2,000 notices a year, counting each change of dates that gains nights.
- That neither an owner nor a berth counts twice in a night, and that a berth has one owner. Unique indexes check those.

## What's only tested

- That a statement is given just its owner's notices and counts each once, so that its credit is the one in the table, that a night's rebate is worked out from its latest entry, and that the sheet lists a night's owners in order. src/model.tests compares every trip, night and line with a paper ledger, over random fortnights of handing in, changing dates, withdrawing, deciding, striking, recording, correcting, paying and canceling at several hours, also by a harbormaster who is away, new terms and currencies, a date that goes back with a new time zone, and berths that move or are released.
- That a request which should work isn't refused, that a notice gets the nights that were asked for, that a waiting one names their berths, and that an owner's coming nights move or go with their berth. The ledger checks those too.
- That an owner's list has each trip once, with its dates, its earnings and the nights that are waiting, withdrawn, returned or lost by a release, with its author, and that the desk asks about just the nights that are waiting. The ledger checks those. Scenes check each reason for refusing a change of dates, including the limit of 365 days, and that one which is refused or cut off by a crash saves all or nothing.
- That a save's terms are the ones that were typed, that today's are the last that were saved, and that the list of terms, each strike's author and the download's addresses are shown as they were saved. The ledger checks those as well.
- That a preview lists just those who are due and the nights that it would miss, that a correction's form names just those whom it would leave overpaid, and that the record, its downloads and an owner's payments are shown as they were saved. The ledger checks those. Scenes check that a payout saves the right note, names and addresses.
- That only Pay makes a payout, for just those who are ticked, and that whoever is left out stays out. src/screens/payouts_screen.tests checks that after each step of random sittings, with keys, payouts, other screens, Back, Forward and reloads.
- That no amount is cut off or overprinted on a screen 390 pixels wide. src/screens/phone.tests measures each screen that has amounts, in every currency, but only in Chromium and with the test machine's fonts.
- That data from before strikes and terms were signed, or from before payouts, changes of dates or saved returns and releases, still opens. src/old_data.tests starts on files that the program wrote then.
- That no request gets a 500. src/access.tests searches for one, and gets every write to save except setting a password, which takes a mailed code.
- Which date and hour it is at the harbor, and which dates are in a season.
- That an owner can't see who else is away, or what they've earned or been paid. The compiler keeps other modules from reading those tables except through src/access.stet, and src/access.tests plays scenes with and without a secret, and compares all that outsiders are sent. It doesn't compare mail or timing, and an owner who shares a night is meant to see how many others do.
- Races, lost replies, crashes and restarts, the mail, and everything on the page.

## Finding your way

- src/state.stet has the saved data, src/rules.stet and src/invariants.stet its rules, and src/access.stet who may see it. src/terms.stet says which terms a date has, src/dues.stet what's left to pay, and src/trips.stet how a trip's notices are shown as one. Most of the other files in src/ export what the page calls.
- site/src/ is the page, with a file for each screen. share/ is used by both sides.
- After changing a saved type, run `stet accept` and commit saved/.

The page uses Stet's look, data_table and its pagination, dialog, toasts, menus, combobox, relative_time, avatar and icons. The calendars are written by hand, since they aren't tables of rows and this copy of Stet has no date picker. Trips, notices and people are plain lists and not data tables, since each row is a few lines of text with its buttons. A payout's preview is a plain list of checkboxes, since every line has to be in view, starts ticked and may be locked, which a data table's selection doesn't offer. Tabs are left out because each screen has an address, tooltips because owners are mostly on phones, and shortcuts because a day's work is one number and a few clicks.

## Putting it online
Stet's pages are experimental, and `stet doc KNOWN.pages` lists their known bugs.

For a hosting service, run `stet release --verify --target x86_64-linux-gnu` and then `stet deploy docker`, which adds a Dockerfile and out/backup. Ship everything in out/, and give it these settings. `stet doc DEPLOY BACKUPS` has the rest.
- HOST=0.0.0.0 serves other machines, and PORT is 8080 by default. HOSTS lists the names that people call it by, separated by commas, such as notes.example.com or a router's nas.lan or nas.fritz.box. The server refuses any other, apart from an address or a local name such as localhost.
- STET_BEHIND_PROXY=https says that a proxy in front of it handles TLS. With no proxy, as on a local network, set it to `none`. Passwords and cookies then travel unencrypted.
- DATA is the folder that it saves in, which has to be on a disk that lasts. After the first start, set DATA_THERE=1, so that it won't start empty if that disk is missing. Back it up with `out/backup --from FOLDER --to NEW_FOLDER`, and never with cp.
- Take a backup before you deploy a new release, since an earlier one refuses the data once this one has started on it.
- ADMIN_EMAIL and ADMIN_PASSWORD add an admin. Use an address that's yours, since its mail can reset the password. If no admin can sign in, a new address adds another. Admins can demote or disable each other.
- SMTP is the mail relay's HOST:PORT, and SMTP_LOGIN is user:password@HOST if it needs a login. MAIL_FROM is the sender's address, and SITE_URL is where a mail's links lead.
