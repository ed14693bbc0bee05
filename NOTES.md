# Notes

## Open questions for the owner

- **May a school that dropped out come back?** We say that only the agency can bring it back, by taking back the place's steps one at a time, latest first, each with a reason. If recruiters could, they could log a refusal, look at the substitute and change their minds.
- **What about a school that has closed, or has no students of the right age?** The brief is silent. We let the agency mark its place ineligible. That takes the place out of both rates and reveals no substitute.
- **What counts as enough?** We start with a target of 85%, which substitutes may help to reach only if original schools alone reach 50%. The agency can change both numbers.
- **Is there one survey, or several?** We keep one on each server.
- **Should a note that names a sealed school be refused?** Today the agency is only warned, and if it writes one, recruiters read it and nobody can erase it. We could refuse the exact name or id, but that would miss a misspelling, and would refuse an innocent note if a substitute had a name like "Central".
- **Should a sample be refused if two of its schools have the same name and town?** Today only ids are compared. So a school that's there as both 007 and 7 can count twice, or be seen in one place while it's sealed in another. Real schools can share a name and a town too.
- **Are 5,000 notes enough for one recruiter?** Without a limit, one account could make its country's history too large for anyone to open. Someone who reaches it needs a new account to write more.
- **Nothing here can tell a true refusal from an invented one.** A recruiter has to log an invitation first and give a reason, and the agency can read who logged what, and when.

## Rules that must always hold

A *place* is one slot in a country's sample. It has an original school, a first substitute and a second. A school has *dropped out* once it has refused or withdrawn.

| Who | Sees | Does |
|-|-|-|
| A visitor | The sign-in form | Nothing. Everyone joins by invitation |
| A recruiter | Their own country, once its sample is released, and there only the schools whose turn has come | Logs invitations, agreements, refusals, withdrawals and notes. Takes back an invitation or an agreement |
| A methodologist | Every country and every school | Sets up the survey, its countries and their samples. Invites recruiters and gives each a country. Adds notes, takes back any step and marks a place ineligible |
| An admin | The same | The same, and gives out roles |

1. A recruiter sees nothing of another country, and can change nothing there.
2. A recruiter can't see a substitute until every school ahead of it has dropped out.
3. Schools are approached one at a time, in order. Nobody skips a school.
4. A school is invited before it agrees or refuses, and agrees before it withdraws.
5. A recruiter can't take back a refusal or a withdrawal.
6. Each place counts at most once.
7. A substitute's agreement never raises the rate for original schools.
8. Once a sample is released, nobody can add, remove, swap or reweight its schools.
9. Every step is in the place's history, under the name of whoever logged it, and nobody can change or erase that history, or a name that's in it.
10. Only a country's recruiters log its invitations and answers, and only until its last day of recruiting has ended.
11. Only the agency sets up the survey, its countries, their samples and who recruits where.
12. Once an original school has dropped out, no later step takes its place out of either rate, unless that drop-out is first taken back.
13. No account is given a name that another has.

## Other rules that a user would notice

- A last day ends once it has ended everywhere, at 12:00 UTC on the next. After that recruiters can still add notes, and the agency can still correct a place or move the day.
- A step is dated when it's logged. The chart's days are in UTC.
- A refusal or a withdrawal needs a reason. "Another reason", taking a step back and a change of eligibility each need a note.
- A recruiter can write 5,000 notes in all, counting those that go with a step. After that they can log only steps that have none. The agency has no limit.
- A step is refused if anyone has logged anything at that place since its form was opened. Its note is then kept for the next form at that place, as it is after Escape. A batch of invitations is logged whole or not at all.
- A place can be marked ineligible only while its original school hasn't dropped out. If that school proves ineligible afterwards, the agency first takes back the place's steps.
- An ineligible place takes only notes until it's made eligible again.
- A place's history is shown 50 entries to a page, newest first. Logging a step returns to the first page.
- When a substitute is sealed again, recruiters no longer see its entries. Their chart leaves those out too, so its earlier days may differ from the agency's.
- An open invitation is "To chase" once nothing has been logged at its place for ten days.
- A drop-out that's logged within an hour of that school's invitation is flagged, for the agency and the recruiters alike.
- Both rates are out of all eligible places, whether or not they've been invited. A substitute counts for its place's weight, and a sample with no weights gives each place 1.
- Rates are shown to one decimal, rounded down. The verdict follows whichever of the unweighted and weighted rates is shown.
- A country is "Not met" before its last day only if it would fall short even if every open place agreed.
- The count of reasons leaves out drop-outs that were taken back, and ineligible places.
- Recruiters see their own country's rates.
- A country's spreadsheet of schools has no sealed substitute, even for the agency.
- The question before a release says so if every place weighs 1, whether or not the sample had weights.
- A sample with any problem is refused whole. A country can be removed only until its sample is released, which leaves its recruiters with no country.
- Names are compared as school ids are. An active, an invited and a disabled account each hold theirs, and withdrawing an invitation frees its name. Someone who is invited again may keep their name as it's saved, even if an older duplicate has it too.
- A new admin from ADMIN_EMAIL gets the first free name of "Admin", "Admin 2", "Admin 3" and so on.
- A name can be corrected only by inviting that person again before they accept.
- A recruiter has one country at a time, and loses it on joining the agency.
