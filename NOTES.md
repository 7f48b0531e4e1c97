# Notes

## Open questions

### To answer before a release
Each lets an auditor get round a rule below, and no claim or test forbids it.

- **May an auditor end their own case?** Today any auditor can, by removing its pair, or by marking as having left the employee whose absence causes it. No screen shows who did so, and the server's log doesn't say which pair it was. Instead, that could need another auditor, and removed pairs could be kept in the register. An office with one auditor then couldn't take back a pair that they hold.

### Others
The brief leaves these open. Each has the answer that the app gives today.

- **Is the end date itself covered?** Yes. An exception applies through the whole of its end date, by the server's time zone, and not a day longer.
- **Does an exception for a stand-in cover just the absence that prompted it?** No. The brief ties it to one person and one pair, so it covers that person for that pair in every absence, and also if they come to hold both duties every day. The auditor is told so before recording it.
- **Is there a longest exception?** No. The brief gives none.
- **Can someone have different stand-ins for different duties?** No. Each person names one stand-in, or nobody, and the stand-in inherits all of their own duties.
- **How often can someone send their form?** 50 times in 24 hours. The brief gives no limit, but every form is kept, so one account could otherwise fill the server.
- **Who audits the auditors?** Each other. Auditors have forms too, and none can decide on an exception for themselves.
- **May employees see the forbidden pairs, or who has named them?** No. The first would tempt them to leave a duty out, and the second is part of someone else's form.

## Rules that must always hold

### Who may see and do what
- **A visitor** can only sign in, or choose a password by a mailed link. Everyone joins by invitation.
- **An employee** sees the list of duties, their colleagues' names and job titles, and their own form, which they can send again, up to 50 times in 24 hours. They see nobody else's form, and no pair, case or exception.
- **An auditor** also lists duties and forbidden pairs, reads every form, sees the cases, records and withdraws exceptions, and invites and disables employees.
- **A lead auditor** is an auditor who also gives out roles, and can disable other auditors.

### Forms
- Only I can fill in or change my form. An auditor can't, and nobody can delete it.
- What I sent before is kept as I sent it, with the time that I sent it. My history has nothing that I didn't send.
- No other employee can find out what's on my form.
- I can't be my own stand-in.

### Cases
- If I hold both duties of a forbidden pair, the auditor sees a case.
- If one colleague's absence would leave me holding both, the auditor sees a case that names that colleague.
- There are no other cases. In particular, a stand-in inherits only the absent person's own duties, and never those that the absent person covers for others.
- Only an auditor can change the duties or the pairs.
- An absence never looks safe on the strength of a form that's missing or out of date.

### Exceptions
- An exception applies to one person and one pair, until its end date. It doesn't pass to that person's stand-in.
- Only an auditor can record or withdraw one, in their own name, and never for themselves.
- An exception is never backdated, rewritten or deleted. It can only be withdrawn or replaced, once, and that isn't backdated either.
- A person has at most one exception in force for a pair.
- An auditor can't change a duty's name or description while they have an exception in force for a pair that includes it, even a pair that's no longer forbidden. They can move it to another area, and any other auditor can reword it.

### The record of changes
- No auditor's change to duties, pairs or people is saved without its entry. That includes roles, invitations, departures and new rounds.
- Nobody can alter or delete an entry. It says when, who, and what changed from what to what, with the names as they were then.
- An entry names each case (person and pair) that its change ended, and is marked if one was that auditor's own.
- Every auditor can read the record, and employees learn nothing from it.

## Other rules
- Two people in the office can't have the same name, since stand-ins are picked by name. The first lead auditor is called "Lead auditor" until they change that under People. One whom the settings add later gets a number after it, if that name is taken.
- Once someone has sent a form, their name stays taken after they leave. It's refused in an invitation, and in renaming anyone, even another leaver. People who already share a name keep it.
- Names that differ only in case, in runs of spaces or in invisible characters count as the same. Letters of different alphabets that look alike don't.
- An address can be invited only once. Until its owner accepts, an auditor can send a new link, which changes nothing else, or withdraw the invitation.
- Two duties can't have the same name. A duty is retired and never deleted, and only once it's in no forbidden pair, so that retiring it can't hide a case.
- Adding, restoring or rewording a duty puts every form out of date until its owner sends it again. Moving a duty to another area doesn't. A form that's out of date still counts, and each tick keeps the name that the duty had when it was ticked.
- Someone whose stand-in has left is treated as having none, and is asked to name another.
- An auditor can start a new round, which puts every form out of date. Nobody is mailed about that.
- A case is one person and one pair, and lists every absence that brings it about. A pair that someone holds every day isn't listed again for an absence.
- A stand-in who hasn't sent a form still inherits duties. The form of someone who has left doesn't count.
- An exception can be recorded only for a case that exists, needs a reason, and starts on the day that it's recorded. A new one replaces the old. It stays in force if its case goes away and comes back.
- A downloaded spreadsheet has the rows that match the table's search and filters.
- Rewording a duty keeps its pairs and exceptions, so an auditor who means different work should add a new duty. The register shows the names that the duties had when each exception was recorded.
- The record of changes has the newest entry first, 25 to a page. Loading the standard list is one entry, and sending an invitation again is one too. A request that's refused, or changes nothing, adds none. Nor does a lead auditor whom the settings add, or an exception, which is in the register.
- The register points out an exception from 14 days before its last day.
- An absence or a possible stand-in is "Not known", in place of "No new conflict" or "Under an exception", if the absent person's form or the stand-in's is missing or out of date, and the screen says whose. A form isn't out of date just because its own stand-in has left.
- In the list of absences, someone whose up-to-date form ticks nothing is "No new conflict", whoever stands in.
