# Notes

## Rules that must always hold

### Who may see and do what
- **A visitor** can only sign in, or choose a password by a mailed link. Everyone joins by invitation.
- **An employee** sees the list of duties, their colleagues' names and job titles, and their own form. They learn nothing of a pair, a case, an exception, a suggestion or the record of changes.
- **Only an auditor** changes duties and pairs, sees the cases and the record, decides on exceptions, and invites and disables employees.
- **A lead auditor** is an auditor who also gives out roles, and can disable other auditors.

### Forms
- Only I and the auditors can find out what's on my form. Another employee can't, even one whom I've named or handed a duty, or who uses my browser once I've signed out or they've signed in.
- Only I can fill in or change my form, up to 50 times in 24 hours, and nobody can delete it.
- My history keeps each form as I sent it, with its time, and has nothing that I didn't send.
- My form never says that I've sent answers which I haven't.
- I name one main stand-in or nobody, and can hand any duty that I tick to one other colleague or to nobody. I can't name myself or a leaver for either.

### Cases and absences
- A case is one person and one forbidden pair that they hold every day, or would hold during one colleague's absence. The auditor sees every case, with each absence that brings it about, and there are no others.
- During an absence, each of the absent person's own duties goes to just the colleague whom they chose for it, or to nobody. Nothing else is inherited, and so never a duty that they cover for others.
- An absence never looks safe, and a suggestion never rests, on a form that's missing or out of date.
- A suggestion never gives anyone a forbidden pair, even one that they have an exception for. It saves nothing.

### Exceptions
- An exception applies to one person and one pair, however they hold it, and doesn't pass to their stand-in. A person has at most one in force for a pair.
- It applies through the whole of its end date, by the server's time zone, and not a day longer.
- An auditor records, renews or withdraws one in their own name, and never for themselves. Auditors have forms too, and decide each other's exceptions.
- An exception is never backdated, rewritten or deleted. It can only be withdrawn or replaced, once, and that isn't backdated either.
- A new or renewed exception records only the names of duties that its auditor was shown.
- A renewal changes only the exceptions that the auditor saw and ticked, and never shortens one. It's saved whole or not at all, and sending it twice renews nothing twice.
- An auditor can't change a duty's name or description while they have an exception in force for a pair that includes it, even a pair that's no longer forbidden. They can move it to another area, and any other auditor can reword it.

### The record of changes
- No auditor's change to duties, pairs or people is saved without its entry. That includes roles, invitations, departures and new rounds.
- Nobody can alter or delete an entry. It says when, who, and what changed from what to what, with the names as they were then.
- An auditor may end their own case, but never unseen. An entry names each case that its change ended, and is marked if one was that auditor's own.

## Other rules

### Names and people
- Nobody is given the name of someone else in the office, or of a leaver who has sent a form. The second goes even for renaming a leaver, who could be let back in. Only the name that someone has now is taken, and people who already share one with a leaver keep it, and can be let back in under it.
- Two duties can't have the same name either. Names that differ only in case, in runs of spaces or in invisible characters count as the same, and letters of different alphabets that look alike don't.
- A lead auditor whom the settings add is called "Lead auditor", with a number after it if that's taken, until they change it under People.
- An address can be invited only once. Until its owner accepts, an auditor can send a new link, which changes nothing else, or withdraw the invitation.

### Duties and forms
- A duty is retired and never deleted, and only once it's in no forbidden pair. Rewording one keeps its pairs and exceptions, while each tick and each exception keeps the name that the duty had then.
- A new round, or adding, restoring or rewording a duty, puts every form out of date until its owner sends it again. Nobody is mailed about that. Moving a duty to another area doesn't, and nor does a stand-in's leaving.
- A form that's out of date still counts, and a leaver's doesn't. A stand-in who hasn't sent one still inherits duties.
- A ticked duty goes to the main stand-in unless it's handed elsewhere. One that's handed to the main stand-in by name stays with them if the main stand-in changes. Sending a form with a duty unticked drops its choice.
- When a stand-in leaves, their duties go to nobody, and not to the main stand-in, and the form asks its owner to name another. The choice counts again if the leaver is let back in before the form is sent again.
- Whenever the answers on its screen differ from those last sent, a form says that it has unsent changes, at the top with any other warning, and beside its button. Half a name in a stand-in's field is a change, and so is any answer on a form that has never been sent. The blank that a leaver makes isn't.
- Unsent changes stay in the browser through a reload or a closed tab. They may be lost once the session has expired.
- Forms lists a person's main stand-in, and then everyone else whom they've handed a duty. Each version in their history says who took each duty.

### Absences and suggestions
- A pair that someone holds every day isn't counted again for an absence.
- Absences lists everyone in the office. Someone who hasn't sent a form is "Not known", with their stand-ins and count of duties blank, no suggestion and no "Who else could stand in".
- An absence's stand-ins are those who take a duty. Someone who ticks nothing is shown with their main stand-in, whose form makes no difference to the outcome.
- An absence's outcome is the first of these that fits:
  1. "Conflict": someone gains a pair with no exception.
  2. "Nobody covers": some duty goes to nobody, and the screen says which.
  3. "Not known": the form of the absent person, or of anyone who takes a duty, is missing or out of date, and the screen says whose.
  4. "Under an exception": someone gains a pair.
  5. "No new conflict".
- "Who else could stand in" tries each colleague with all of the duties, and leaves out only a stand-in who has them all already. Within an outcome, those who already perform more of the duties come first, and then it goes by name.
- An absence that's "Conflict", "Nobody covers" or "Under an exception" has a suggestion, which marks what differs from the form. If the absent person's form is out of date, it says that instead.
- A colleague is safe for a duty if their form is up to date, and the duty makes no forbidden pair with one of their own, or with one that the suggestion has already given them.
- A suggestion takes the duties in the order that they were added. First it leaves each with its present stand-in, if they're safe. Then it gives each of the rest to a safe colleague: one who performs it, else one who performs a duty in its area, else anyone. Ties go by name, whatever the case or accents. If there's none, it says that nobody safe was found.

### Exceptions and renewals
- An exception can be recorded only for a case that exists, needs a reason, starts that day, and replaces the old one. There's no longest exception. It stays in force if its case goes away and comes back.
- An exception is ending soon if it's in force, and its last day is at most 14 days from today. The register points those out, and has "Renew those ending soon" whenever there's one, whatever its search and filters.
- That dialog lists them by last day, and then by name whatever the case or accents. It has today's names for their duties, and the recorded ones if they differ. They start ticked, apart from one whose case has gone and the auditor's own, which it says are left out. Its list stays as it was when it opened.
- A renewal replaces each ticked exception with one for the same person, pair and reason, from today to the one new last day. It needs at least one tick, and is refused unless each is still one that the dialog would offer, under the same names for its duties, and ends before the new last day. A case that has only changed, as from an absence to every day, doesn't stop it, and nor does a duty's new area or description.

### Tables and the record
- A table's search finds a row by any name, duty, status, label or explanation that it shows. It needn't find a date, a number or a button. A downloaded spreadsheet has the rows that match the search and filters.
- The record of changes has the newest entry first, 25 to a page. Loading the standard list is one entry, and sending an invitation again is one too. A request that's refused, or changes nothing, adds none. Nor does a lead auditor whom the settings add, or an exception, which is in the register.
