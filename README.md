# Who Holds Both Keys

This is an internal control questionnaire for a revenue agency. It finds people who can both do and approve the same work, including when they cover for an absent colleague.

An auditor lists the office's duties, and the pairs of them that must stay in different hands. Employees tick their duties and name their stand-ins. Anyone who holds a forbidden pair, or would during one absence, is a *case*. The auditor can see who else could safely stand in, or record a dated *exception*. [NOTES.md](NOTES.md) has the rules.

## Try it

Start the server, which saves in the folder data/:

    ADMIN_EMAIL=you@example.com ADMIN_PASSWORD=choose-a-password stet run

1. Open http://127.0.0.1:8080, and sign in with that address and password. You're the lead auditor.
2. Under Duties, choose "Start from the standard list".
3. Under People, choose "Invite someone", and invite Ann at ann@example.com. Invite Bo at bo@example.com too. The server prints each one's link in place of a mail.
4. Open Ann's link, set a password, and sign in as her. Tick "Prepare refunds", type Bo as her main stand-in, and choose "Send my form".
5. Do the same with Bo's link, but tick "Approve refunds" and name nobody.
6. Sign out, and sign in as yourself. Cases shows that Bo would hold both duties "While Ann is away".
7. Open that case, and choose "Record an exception". Give a last day and a reason, and choose "Record". The case is now "Excepted" until that day.

## What's proved

`stet prove` proves these of what the server sends and saves.

- **Every conflict is a case, and nothing else is.** A stand-in inherits only those of the absent person's own duties that were left to them. A case is excepted just when that person has an exception in force for that pair.
- **An absence looks safe only if** every duty is covered, every pair that's gained is excepted, and the forms that it rests on are up to date. Everyone in the office has an absence, with the right stand-ins, pairs and outcome.
- **A suggested split gives nobody a forbidden pair,** and rests on no form that's missing or out of date.
- **An employee learns nothing of a colleague's form,** or of a pair, an exception or the record of changes, from reading their own account, form or list of colleagues, or from sending their form. That doesn't cover timing or signing in.
- **Only its owner can change a form,** and each earlier version is kept as it was sent.
- **Only an auditor can change duties, pairs or the list of people,** though a new account may add itself, as the first lead does. An auditor's change is saved with an entry that names the cases it ended, and no entry is ever altered or deleted.
- **Nobody is given a name that's taken.** Which names count as the same is only tested.
- **Only an auditor can record or withdraw an exception,** only for someone else, and its terms are never rewritten. One is recorded only for a real case. While it's in force, its holder can't change its duties' names or descriptions.
- **A renewal replaces all of the exceptions in its request or none,** changes no others, and shortens none. It's accepted just when NOTES.md says that it should be.

The proofs take Stet's store, sign-in and time zones on trust. They say nothing of a request that panics or is too large, or of rows that an earlier release saved. A few more rules are checked on every save instead: an exception isn't backdated, a person has at most one in force for a pair, and no role is given without an entry.

## What's only tested

`stet test --scripts` runs the tests, which need Node 22.15 or later, Chromium and Python 3.9 or later.

- Nothing about the page is proved. Tests cover what each screen and spreadsheet shows, what a search finds, what the page sends, and when a form says that it has unsent changes. They look for what's left after signing out in Chromium alone.
- Tests check that people can do what they're allowed to, who may manage accounts, and that every auditors' route refuses an employee.
- They check which safe colleague a suggestion picks, the status of a form, and the order of lists.
- They try out-of-date screens, people acting at once, lost replies, crashes, older data, and midnight in three time zones.
- They compare the built server with a separate model, on a random office of 200 people.

## Limits

- It knows only what people say about themselves.
- A suggestion never goes back on a choice, so it can say "Nobody safe was found" when a safe split exists. Look for one before you record an exception. It doesn't weigh anyone's workload either.
- The dialog for renewing doesn't say how a pair is held, so an exception that was given for one absence can be renewed for someone who now holds the pair every day. The case's own screen says which.
- An invitation that can't be delivered shows only in the server's log.
- Someone who walks away without signing out leaves their form open. Signing out erases their unsent changes, but the browser decides when to overwrite those bytes on its disk.
- It's sized for an office, and not a whole agency. The absence of someone who ticks all of 60 duties, with 150 pairs, loads 6 to 9 MB among 200 people, or 36 MB if each pair has the longest description. It's refused as too large among 4,000. A page of the record can reach 21 MB among 4,000. The dialog for renewing takes 4 to 8 seconds to open with 2,400 exceptions.

### What an auditor can still get away with

The record of changes shows what was done, but prevents nothing and alerts nobody. It has no search, so harmless changes can bury an entry. An auditor can:

- end their own case, by removing its pair or by marking a colleague as having left. That entry is marked, unless they first untick one of the duties, which shows only in their form's history.
- remove a pair before they tick its duties, lower its risk, reword a duty that they have no exception for, or leave a duty off their own form.
- invite a second account of their own. A lead auditor can make that an auditor, and use it to record their own exception.
- swap names with an employee, so that their own case and signature show as that person's.
- agree with another auditor to record each other's exceptions, and reword each other's duties.
- demote or disable the other auditors, if they're a lead, which leaves nobody else to read the record.

Whoever runs the server can add a lead auditor by its settings, or restore an older backup, and neither has an entry.

## Known bugs

- A person's or a duty's name that's taken is accepted as new if it has the blank U+2800 in it, or is written backwards after U+202E, though it looks the same.
- When someone's stand-in leaves, Cases counts their form as missing or out of date, though it's neither. If it later does go out of date, Forms and the form itself mention only the stand-in.
- "Start a new round" is disabled if every form that's up to date names a stand-in who has left.
- A name that was entered with a space before it comes first in a suggestion, in "Who else could stand in" and in the dialog for renewing.
- If several duties share an area, changing only its capitals, as from "vat" to "VAT", seems to save but changes nothing.

## Reading the code

The server is in src/, and the page is in site/src/. Start with src/conflicts.stet, which finds the conflicts. src/state.stet has the saved data, src/meaning.stet says what it means, src/rules.stet says how it may change, and src/access.stet says who may see it.

The page uses Stet's own parts, apart from these:
- The grid of pairs isn't an extra/data_table, since it's a triangle with no rows to sort. The dialog for renewing has its own checkboxes, since a row that's left out mustn't have one.
- Histories don't use extra/diff_view, since a change of ticks reads better as a sentence.
- Duties aren't an extra/sortable list, since they keep the order that they were added in.
- The thanks for a form aren't a toast, since they have to go at the next change.

## Putting it online
Stet's pages are experimental.

For a hosting service, run `stet release --verify --target x86_64-linux-gnu` and then `stet deploy docker`, which adds a Dockerfile and out/backup. Ship everything in out/, and give it these settings. `stet doc DEPLOY BACKUPS` has the rest.
- HOST=0.0.0.0 serves other machines, and PORT is 8080 by default. HOSTS lists the names that people call it by, separated by commas, such as keys.example.com. The server refuses any other, apart from an address or a local name such as localhost.
- STET_BEHIND_PROXY=https says that a proxy in front of it handles TLS. With no proxy, as on a local network, set it to `none`. Passwords and cookies then travel unencrypted.
- DATA is the folder that it saves in, which has to be on a disk that lasts. After the first start, set DATA_THERE=1, so that it won't start empty if that disk is missing. Back it up with `out/backup --from FOLDER --to NEW_FOLDER`, and never with cp. Each release opens the data of those before it, but an earlier one may not start on data that a later one has changed.
- ADMIN_EMAIL and ADMIN_PASSWORD add a lead auditor. Use an address that's yours, since its mail can reset the password. If no lead auditor can sign in, a new address adds another.
- SMTP is the mail relay's HOST:PORT, and SMTP_LOGIN is user:password@HOST if it needs a login. MAIL_FROM is the sender's address, and SITE_URL is where a mail's links lead. Nobody can be invited without them. SMTP=log prints each mail instead, which lets whoever reads the log use its link.
- TZ is the office's time zone, such as Europe/Berlin, and decides when an exception's last day ends. Without it, the machine's zone is used.
