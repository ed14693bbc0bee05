# Notes

## Open questions for the owner

There are none.

## Rules that must always hold

A *place* is one slot in a country's sample. It has an original school, a first substitute and a second. A school has *dropped out* once it has refused or withdrawn, and until it comes back. A *request* asks the agency to let a school come back, or to mark a place ineligible. A *correction* changes one school's name, town or contact.

| Who | Sees | Does |
|-|-|-|
| A visitor | The sign-in form | Nothing. Everyone joins by invitation |
| A recruiter | Their own country, once its sample is released, and there only the schools that rule 2 allows | Logs invitations, agreements, refusals, withdrawals and notes. Takes back an invitation or an agreement. Makes requests, and cancels any in their country. Corrects the contact of a school that they see |
| A methodologist | Every country, every school and the list of waiting requests | Sets up the survey, its countries and their samples. Invites recruiters and gives each a country. Adds notes, takes back any step, marks a place ineligible, and grants or declines requests. Corrects any released school's name, town and contact |
| An admin | The same | The same, and gives out roles |

1. A recruiter sees nothing of another country, and can change nothing there.
2. A recruiter sees a substitute only if every school ahead of it has dropped out, or it was invited in its turn and that invitation hasn't been taken back.
3. Schools are approached one at a time, in order. Nobody skips a school. However often schools come back, at most one school at a place is invited or taking part, and every school ahead of it has dropped out.
4. A school is invited before it agrees or refuses, and agrees before it withdraws.
5. A recruiter can't take back a refusal, a withdrawal or a comeback.
6. Each place counts at most once.
7. A substitute's agreement never raises the rate for original schools.
8. Once a sample is released, nobody can add, remove, swap or reweight its schools.
9. Every step is in the place's history, under the name of whoever logged it, and nobody can change or erase that history, or a name that's in it.
10. Only a country's recruiters log its invitations and answers and make or cancel its requests, and only until its last day of recruiting has ended.
11. Only the agency sets up the survey, its countries, their samples and who recruits where.
12. Once an original school has dropped out, no later step takes its place out of either rate, unless that drop-out is first taken back or the school has come back.
13. No account is given a name that another has.
14. However a long history is shown, its pages, searches and totals tell a recruiter nothing of a sealed school or another country.
15. A request moves no rate and no school unless the agency grants it, and is settled at most once.
16. A correction changes no status, request or rate, and no other school's details.
17. Only the agency changes a school's name or town, and nobody changes its id.
18. A grant hides nothing that was logged by "Add a note" while its request waited, unless an earlier release saved it.
19. No saved entry changes its school, and no released sample changes its strata.

## Other rules that a user would notice

- The standard starts as a target of 85%, which substitutes may help to reach only if original schools alone reach 50%. The agency can change both numbers.
- A last day ends once it has ended everywhere, at 12:00 UTC on the next. After that recruiters can still add notes and correct contacts, and the agency can still put a place right, decide a request or move the day.
- A step is dated when it's logged. The chart's days are in UTC.
- A refusal or a withdrawal needs a reason. "Another reason", taking a step back, a change of eligibility, a request, declining one and a correction each need a note. Cancelling or granting a request needs none, even for ineligibility.
- A recruiter can write 5,000 notes in all, counting those that go with a step or a correction. After that they can log only steps that have none. The agency has no limit.
- A step or a correction is refused if anyone has logged anything at that place since its form was opened, even about a sealed school. A batch of invitations is logged whole or not at all.
- A note that has been typed and not logged, as after such a refusal or Escape, is in the next form at that place in that tab, even after a reload or a visit to other pages. It goes once it's logged, a form that's up to date is cancelled, its author signs out or the tab is closed. It's never in a form at another place, or shown to someone else who signs in. A correction's form still starts with the school's present details.
- Taking back undoes the latest standing step that moved a school, and leaves all three as they were just before it. Taking back a comeback doesn't reopen its request. It passes over a correction, so a wrong one is mended by another.
- At an eligible place, a recruiter can ask that a school come back if it and every school ahead of it have dropped out, or that the place be marked ineligible if its original hasn't.
- While a request waits, its place is "With the agency" and takes only notes and corrections, and a batch of invitations that includes it is refused. Rates and verdicts ignore the request.
- The agency's list has every country's waiting requests, oldest first, in pages. Each leads to its place, where it's granted or declined. The overview says how many wait.
- A request, its cancellation and its decision are entries about the school in question, which for ineligibility is the original. So is a note that's added while the request waits, and its form names that school. Any other note is about the school whose turn it is, as is every note that an earlier release saved.
- A comeback makes its school agreed, and can happen more than once. Behind it, a school that's invited or agreed is "Stood down", one that isn't invited is sealed again, and any other stays as it is.
- A school that's stood down counts for nothing, and isn't a drop-out. The question before the grant names it, and so does its place's row in the book for as long as it's stood down. If its turn comes again, it has to be invited afresh.
- After a drop-out, the turn passes to the first school that hasn't dropped out. A place has "No school left" only while all three have.
- The rates count a comeback like that school's own agreement, and the chart does so from the day of the grant.
- Only the agency changes a place's eligibility, as for a school that has closed. An ineligible place leaves both rates, and reveals no substitute.
- A place can be marked ineligible only while its original school hasn't dropped out. If that school proves ineligible afterwards, the agency first takes back the place's steps. An original that has come back is no longer a drop-out.
- An ineligible place takes only notes and corrections until it's made eligible again.
- A school in a released sample can be corrected whenever its place takes a note, and the agency can correct a sealed one. A draft is corrected by uploading it again.
- As in an upload, a correction drops the spaces around each value, each may have up to 200 characters, and only the name can't be blank. One that changes nothing is refused.
- A correction's form shows a value's line breaks, and an untouched field keeps its value. Typing only spaces around a value changes nothing, however the upload wrote its line breaks.
- A correction is one entry about its own school, whoever's turn it is, and gives the old and the new value of whatever changed. Its kind is "Details corrected".
- An entry keeps the name that its school had until it was logged (rule 9), so the one that renames a school is the last under the old name. Everything else shows a school's present details.
- A place's history is shown 50 entries to a page, newest first. Logging a step returns to the first page.
- The Activity's search and filters cover every entry that the reader may see, on whichever page. The search reads the sentence that an entry's row shows, with its reason, and its kind, school, note, place and author, and the values that a correction changed. It knows the school by its name in that entry and by its present one. A grant of ineligibility is of two kinds, "Requests granted" and "Marked ineligible".
- The agency is warned not to name a sealed school in a note, and isn't refused if it does.
- When a substitute is sealed again, recruiters no longer see its entries, or what it had answered. Their chart leaves those out too, so its earlier days may differ from the agency's.
- An open invitation is "To chase" once nothing has been logged at its place for ten days. A correction counts, as a note does. But that of a sealed school moves neither this nor the book's "Last entry", where a recruiter would see it (rule 14).
- A drop-out that's logged within an hour of that school's invitation is flagged, for the agency and the recruiters alike. It's never refused for that.
- Both rates are out of all eligible places, whether or not they've been invited. A substitute counts for its place's weight, and a sample with no weights gives each place 1.
- Rates are shown to one decimal, rounded down. The verdict follows whichever of the unweighted and weighted rates is shown.
- A country is "Not met" before its last day only if it would fall short even if every open place agreed.
- On the Participation tab, "Not met" says whether the floor, the target or both are out of reach. Open places count as agreeing until the last day has ended, and no comeback is counted on. The bars and the chart show both the floor and the target.
- The count of reasons leaves out drop-outs that were taken back or that the school came back from, and ineligible places.
- The overview's search finds a country by the verdict in its row, or by "Not released".
- Recruiters see their own country's rates.
- A country's spreadsheet of schools has no sealed substitute, even for the agency.
- Schools are told apart by id alone, so two may share a name and a town.
- A stratum that has only invisible characters is blank.
- The question before a release says so if every place weighs 1, whether or not the sample had weights.
- A sample with any problem is refused whole. A country can be removed only until its sample is released, which leaves its recruiters with no country.
- Names are compared as school ids are. An active, an invited and a disabled account each hold theirs, and withdrawing an invitation frees its name. Someone who is invited again may keep their name as it's saved, even if an older duplicate has it too.
- A new admin from ADMIN_EMAIL gets the first free name of "Admin", "Admin 2", "Admin 3" and so on.
- A name can be corrected only by inviting that person again before they accept.
- A recruiter has one country at a time, and loses it on joining the agency.
