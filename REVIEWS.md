# Reviews

## 9 January 2027, at aa75294

I read the server and the page, and then used the built server by requests and in Chromium. I tried strangers and employees on auditors' routes, double clicks, two leads demoting each other at once, a server killed under an open renewal, stand-ins who leave or are renamed while a form is open, a shared browser, odd names, dates, addresses and settings, and an office of 200 people with 15 renewals of its 1,015 exceptions. I found no wrong case, no wrong date on an exception, no lost data and no panic.

### Bugs, worst first
Each starts afresh with the standard list. The others are employees unless it says so.

1. **The next person at a browser can read a colleague's form.**
   - Input: Ann has sent "Assess tax" and "Decide appeals", with the note "I also sign for Bo". She ticks "Post payments", adds a full stop to the note, and chooses "Sign out" without sending. Cy signs in on that browser, and types `localStorage` in its console.
   - Right: nothing of Ann's is there. SPEC.md says that employees see only their own forms, NOTES.md that "No other employee can find out what's on my form", and the form that only she and the auditors can read it.
   - Seen: it has the note and the ticks that she had sent, and her unsent changes, in plain text under her id. Cy's own queries give the names for those ids. His screens show none of it, and nothing is left if she sends before she signs out.

2. **A renewal signs the auditor's name to duties that they weren't shown.**
   - Input: Ann prepares and approves refunds, and has an exception that ends in three days, because "Flo checks each refund". Ida opens "Renew those ending soon". Jo, an auditor, rewords the two duties to "Enter write-offs" and "Authorize write-offs". Ida renews to 30 June.
   - Right: Ida sees the new names before it's saved. NOTES.md says that the dialog shows the names that the new exception will have. Recording a single exception is refused after such a change.
   - Seen: the dialog still said "Prepare refunds" and "Approve refunds", and she was told "1 exception was renewed." The register has an exception in her name for "Enter write-offs" and "Authorize write-offs", because "Flo checks each refund". It can be withdrawn, but never removed.

3. **Absences leaves out anyone who hasn't sent a form, and doesn't say so.**
   - Input: Ann assesses tax and names Bo, who sends an empty form. Cy and Ida send none. Ida opens Absences.
   - Right: Cy's and Ida's absences are "Not known", or at least the screen warns of them, as Cases does. NOTES.md gives that outcome when "the form of the absent person … is missing or out of date, and the screen says whose".
   - Seen: two rows, both "No new conflict", and no warning. Cy's own absence gives "That person has left, or hasn't sent a form."

4. **Searching Cases for a status finds nothing.**
   - Input: with two open cases and one that's excepted, type "Open" or "Excepted" in the search.
   - Right: the rows that show that word. "High" and "Every day" work there, as does a status under Exceptions, Absences and Forms.
   - Seen: "No results", for both.

5. **An invisible character still gets past the rules on names.**
   - Input: Al, an auditor, marks Ann Lee as having left after she has sent a form. He invites "Ann Lee" followed by U+2800, a blank, at his own address, and sends an empty form from it.
   - Right: it's refused, as plain "Ann Lee" is. NOTES.md says that names which differ only in invisible characters count as the same.
   - Seen: it's accepted, and so is a second duty "Approve refunds" with that blank. So is U+202E followed by a colleague's name written backwards. With both tricks, People showed three rows that read "Max Roy".

6. **Cases says that a form is missing or out of date when none is.**
   - Input: everyone has sent a form, and Ann names Bo. Bo is marked as having left.
   - Right: no such warning. NOTES.md says "A form isn't out of date just because one of its own stand-ins has left", and Absences treats hers as up to date.
   - Seen: "There may be more cases, since 1 form is missing or out of date", and "Forms up to date 3 of 4". It goes wrong the other way too. After a new round her form is out of date, but Forms says only "Stand-in has left", and her own form doesn't mention the update.

7. **Correcting an area's capitals is dropped without a word.**
   - Input: add two duties in the area "vat". Under Reword, change the area of each to "VAT", and save.
   - Right: the area becomes "VAT", or the auditor is told why not.
   - Seen: each dialog closes as if it had saved. Both duties are still in "vat", and the record has no entry.

### For the owner to decide
README.md or NOTES.md names each of these gaps. I tried them, and they could hurt someone.

- **Should the renewal dialog say how a pair is held now?** Ed had an exception, "Only while Di is away", and then ticked both duties himself. The dialog showed only that reason, with his row ticked, and renewed it to 30 June. Renewing in one go skips the case's screen, where the auditor would have seen "Every day".
- **Should a lead auditor be able to except themselves?** One invited a second account as an auditor, and used it to record their own exception until the year 9999. The record has only an unmarked invitation. A lead can also demote the other auditors, who then can't read the record.
- **Should an auditor be able to end their own case unmarked?** Al unticked one of his two duties, removed the pair and ticked the duty again. His case was gone, and the entry wasn't marked. His form's history is the only other trace.
- **Should "Nobody safe was found" say that a safe split may still exist?** README.md's example does miss one, and the screen doesn't warn of that. An auditor could record an exception that wasn't needed.

The other named gaps are as described. The limits on size did no harm here. With the longest descriptions of harm, one absence among 200 people is 36 MB, and not the 6 to 9 MB that README.md gives, but was drawn in 1.3 s. The register is sent whole: 16,240 exceptions are 13 MB, and were drawn in 0.6 s.
