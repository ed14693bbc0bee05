# Notes

README.md explains the words that are used here.

## Rules that must always hold

| Who | Sees | Does |
|-|-|-|
| A visitor | The sign-in form | Nothing |
| A recruiter | Their own country and its rates, once its sample is released, and there only the schools that rule 1 allows | Logs invitations, agreements, refusals, withdrawals and notes. Takes back an invitation or an agreement. Makes requests, and cancels any in their country. Corrects the contact of a school that they see |
| A methodologist | Every country, every school and the list of waiting requests | Sets up the survey, its countries and their samples. Invites recruiters and gives each a country. Adds notes, takes back any step, marks a place ineligible or eligible again, and grants or declines requests. Corrects any released school's name, town and contact |
| An admin | The same | The same, and gives out roles |

1. A recruiter sees nothing of another country, and can change nothing there. They see a substitute only if every school ahead of it has dropped out, or it was invited in its turn and that invitation hasn't been taken back. No page, search or total of a history tells them more.
2. Schools are approached one at a time, in order, and none is skipped. Each is invited before it agrees or refuses, and agrees before it withdraws. However often schools come back, at most one at a place is invited or taking part, and every school ahead of it has dropped out.
3. Each place counts at most once, and a substitute's agreement never raises the rate for original schools.
4. Once an original school has dropped out, no later step takes its place out of either rate, unless that drop-out is first taken back or the school has come back.
5. Only a country's recruiters log its invitations and answers and make or cancel its requests, and only until its last day has ended. They can't take back a refusal, a withdrawal or a comeback.
6. Only the agency sets up the survey, its countries, their samples and who recruits where, or changes a school's name or town.
7. Once a sample is released, nobody can add, remove, swap or reweight its schools, or change their ids or strata.
8. Every step is in its place's history, under the name of whoever logged it. Nobody can change or erase that history, a name that's in it, or the school that an entry is about.
9. No account is given a name that another has.
10. A request moves no rate and no school unless the agency grants it, and is settled at most once. A grant hides nothing that was logged by "Add a note" while its request waited, unless an earlier release saved it.
11. A correction changes no status, request or rate, and no other school's details.

## Other rules that a user would notice

### Logging a step

- A step is dated when it's logged. It's refused if anyone has logged anything at that place since its form was opened, and a batch of invitations is logged whole or not at all.
- A refusal or a withdrawal needs a reason. "Another reason", taking a step back, a change of eligibility, a request, declining one and a correction each need a note. Cancelling or granting a request needs none, even for ineligibility.
- A recruiter's 5,000 notes include those that go with a step or a correction. After that they can log only steps that have none. The agency has no limit.
- A last day ends once it has ended everywhere. After that recruiters can still add notes and correct contacts, and the agency can still put a place right, decide a request or move the day.
- A place where a request waits is "With the agency", and an ineligible one reveals no substitute. Until the request is settled or the place is made eligible again, each takes only notes and corrections, and a batch that includes it is refused.
- A note that has been typed and not logged, as after a refused step or Escape, is in the next form at that place in that tab, even after a reload or a visit to other pages. It goes once it's logged, a form that's up to date is cancelled, its author signs out or the tab is closed. It's never in a form at another place, or shown to someone else who signs in.

### Requests and comebacks

- At an eligible place, a recruiter can ask that a school come back if it and every school ahead of it have dropped out, or that the place be marked ineligible if its original isn't a drop-out. If an original that has dropped out proves ineligible, the agency first takes back the place's steps.
- The agency's list of requests is in pages. Each leads to its place, where it's granted or declined.
- A school can come back more than once. A substitute behind it that isn't invited is sealed again.
- A school that's stood down counts for nothing, and isn't a drop-out. The question before the grant names it. If its turn comes again, it has to be invited afresh.

### Corrections

- The agency can correct a sealed school. A draft is corrected by uploading it again. Taking back passes over a correction, so a wrong one is mended by another.
- A correction's form starts with the school's present details and shows their line breaks, and an untouched field keeps its value. Typing only spaces around a value changes nothing, however the upload wrote its line breaks. A town or a contact may be blank.

### The history and the book

- Each entry is about one school. For a correction that's the one corrected, and for a take-back the one whose step it undoes. It's the school in question for a request, for its cancellation or decision, and for a note that's added while it waits, unless an earlier release saved that note. Any other entry is about the school whose turn it is. A note's form names its school.
- The entry that renames a school is the last under the old name (rule 8). Everything but an entry shows a school's present details. A correction's entry gives the old and the new value of whatever changed, and its kind is "Details corrected".
- When a substitute is sealed again, recruiters no longer see its entries, or what it had answered. Their chart leaves those out too, so its earlier days may differ from the agency's.
- A place's history is shown 50 entries to a page. Logging a step returns to the first page.
- The Activity's search and filters cover all its pages. The search reads the sentence that an entry's row shows, with its reason, and its kind, school, note, place and author, and the values that a correction changed. It knows the school by its name in that entry and by its present one. A grant of ineligibility is of two kinds, "Requests granted" and "Marked ineligible".
- A drop-out that's logged within an hour of that school's invitation is flagged, for the agency and the recruiters alike.
- An open invitation is "To chase" once nothing has been logged at its place for ten days. A note or a correction counts, unless it corrects a sealed school (rule 1). A place has "No school left" only while all three have dropped out.

### The figures

- The standard starts as a target of 85%, which substitutes may help to reach only if original schools alone reach a floor of 50%. The agency can change both numbers, and the bars and the chart show both.
- An eligible place is in both rates whether or not it has been invited. A substitute counts for its place's weight, and a sample with no weights gives each place 1. Rates are shown to one decimal, and the verdict follows whichever of the unweighted and weighted rates is shown.
- A country is "Not met" before its last day has ended only if it would fall short even if every open place agreed, with no comeback counted on. The Participation tab says whether the floor, the target or both are out of reach.
- The chart's days are in UTC, and it counts a comeback from the day of the grant.
- The count of reasons leaves out drop-outs that were taken back or that the school came back from, and ineligible places.
- The overview's search finds a country by the verdict in its row, or by "Not released".

### Samples and accounts

- A sample with any problem is refused whole. Schools are told apart by id alone, so two may share a name and a town. A stratum that has only invisible characters is blank.
- A country can be removed only until its sample is released, which leaves its recruiters with no country. A recruiter has one country at a time, and loses it on joining the agency.
- Names are compared as school ids are. An active, an invited and a disabled account each hold theirs, and withdrawing an invitation frees its name.
- A name can be corrected only by inviting that person again before they accept. They may keep their name as it's saved, even if an older duplicate has it too.
- A new admin from ADMIN_EMAIL gets the first free name of "Admin", "Admin 2", "Admin 3" and so on.
