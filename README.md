# Who Holds Both Keys

An internal control questionnaire for a revenue agency. It finds people who can both do and approve the same work, including when they cover for an absent colleague.

Employees tick their duties and name a stand-in. Auditors list the duties and the forbidden pairs, review the cases, see who else could safely stand in, and record dated exceptions. [NOTES.md](NOTES.md) has the rules, and the questions that the brief left open.

## Starting it

    ADMIN_EMAIL=you@example.com ADMIN_PASSWORD=choose-a-password stet run --watch

Sign in at http://127.0.0.1:8081 as that lead auditor. Under Duties, start from the standard list, and under People, invite the staff. Each invitation's link is printed in place of a mail. The server also starts with no settings, but then nobody can sign in.

`stet prove` proves the claims, and `stet test --scripts` runs the tests. They need Node 22.15 or later, Chromium and Python 3.9 or later.

## What's proved

- **The search finds every conflict, and no others.** Given everyone's duties and stand-ins, it finds each person who holds a forbidden pair, every day or during one absence. A stand-in inherits only the absent person's own duties. Gathering the forms for the search, and grouping its results into cases, are only tested.
- **An exception covers just its own person and pair,** through its last day, unless it's been withdrawn or replaced. Working out today's date, and asking about the right person and pair, are only tested.
- **Only its owner can change a form.** Nobody can delete one, and each earlier version is kept unchanged.
- **Only an auditor can change the duties or the pairs.**
- **Only an auditor can record or withdraw an exception,** in their own name and never for themselves. Its terms are never rewritten, and it's never deleted.
- **Two functions hand out a saved form.** One gives people only their own, and the other refuses anyone but an auditor. What the queries then send is only tested.

The proofs take Stet's store and its sign-in on trust. Nothing about the page is proved.

## What's checked on every save

A stand-in is someone else in the office. A pair is two duties that are on the form. An exception doesn't end before it's recorded, and is dated within a day of the server's clock. A person has at most one in force for a pair. Only an auditor changes the list of people.

## What's only tested

- That people can do what they're allowed to, and that what's saved is what they entered.
- That an employee learns nothing of a colleague's form or of the pairs, and is refused by every route that's for auditors.
- The rows and figures on each screen, and the spreadsheets, against answers worked out by hand.
- Out-of-date screens, two people acting at once, lost replies, crashes, and midnight in three time zones.
- The built server's cases for a random office of 200 people, against a separate model in test/large_office.py.

## What it can't do

It knows only what people say about themselves. It also trusts its auditors: one can remove a pair or mark someone as having left, which ends their cases, and only the server's log shows that it was done. Lead auditors can demote or disable each other, and one could invite a second account of their own.

## Reading the code

Start with src/conflicts.stet, which finds the conflicts. src/state.stet and src/exception.stet have the saved data, src/rules.stet says how it may change, and src/access.stet says who may see it. The other files in src/ export what the screens in site/src/ call.

The page uses Stet's data table, dialogs, menus, tabs, toasts, tooltips and combobox. Three parts that might have fitted were left:
- The grid of pairs isn't an extra/data_table, since it's a triangle with its headings on the diagonal, and has no rows to sort or filter.
- A form's history doesn't use extra/diff_view, which compares documents and code. A change of ticks reads better as a sentence.
- Duties aren't an extra/sortable list, since a form groups them by area and their order decides nothing.

## Putting it online
Stet's pages are experimental.

For a hosting service, run `stet release --verify --target x86_64-linux-gnu` and then `stet deploy docker`, which adds a Dockerfile and out/backup. Ship everything in out/, and give it these settings. `stet doc DEPLOY BACKUPS` has the rest.
- HOST=0.0.0.0 serves other machines, and PORT is 8080 by default. HOSTS lists the names that people call it by, separated by commas, such as keys.example.com. The server refuses any other, apart from an address or a local name such as localhost.
- STET_BEHIND_PROXY=https says that a proxy in front of it handles TLS. With no proxy, as on a local network, set it to `none`. Passwords and cookies then travel unencrypted.
- DATA is the folder that it saves in, which has to be on a disk that lasts. After the first start, set DATA_THERE=1, so that it won't start empty if that disk is missing. Back it up with `out/backup --from FOLDER --to NEW_FOLDER`, and never with cp.
- ADMIN_EMAIL and ADMIN_PASSWORD add a lead auditor. Use an address that's yours, since its mail can reset the password. If no lead auditor can sign in, a new address adds another.
- SMTP is the mail relay's HOST:PORT, and SMTP_LOGIN is user:password@HOST if it needs a login. MAIL_FROM is the sender's address, and SITE_URL is where a mail's links lead. Nobody can be invited without them. SMTP=log prints each mail instead, which lets whoever reads the log use its link.
- TZ is the office's time zone, such as Europe/Berlin, and decides when an exception's last day ends. Without it, the machine's zone is used.
