# The School and Its Substitutes

A recruiting book for an international school survey. The agency uploads each country's sample, in which every place has an original school and two substitutes. National recruiters log invitations, agreements, refusals and withdrawals, and see a substitute only once the school ahead of it has dropped out. The methodologist sees each country's participation among original schools and with substitutes, weighted or not, by stratum and over time. NOTES.md has the rules, and the questions that the brief left open.

## Starting it

    ADMIN_EMAIL=you@example.com ADMIN_PASSWORD=a-long-password stet run --watch

That needs Node 22.15 or later. Open http://127.0.0.1:8081 and sign in, and then:

1. Add a country, upload its sample and release it. site/public/example-sample.csv is one to try.
2. Under People, invite a recruiter to that country. `stet run` prints the mail with their link.

Nobody can join without an invitation. Methodologists invite and disable recruiters. Admins also give roles, and can demote or disable each other.

A sample is a CSV file in UTF-8, of up to 2 MB, with a row for each school.

| Column | What it holds |
|-|-|
| place | The place's number, which its three schools share |
| order | original, first or second, or else 0, 1 or 2 |
| school_id, name | No id may come twice |
| town, contact | Optional |
| stratum | Optional. A substitute's is blank, or the same as its original's |
| weight | Optional, but then every original school needs one. A substitute's is ignored |

## What's proved

Of every change to the saved data (src/rules.stet):

- A place's schools are invited and answer one at a time, in order, and no two of them are ever taking part.
- Only a country's recruiters log its invitations and answers, and only while it's open. Working out when its last day ends is only tested.
- A recruiter can't go back to a school that has dropped out, or mark a place ineligible.
- A released sample keeps its places, schools, strata and weights.
- Every step goes in the history with its author and time, and no entry is changed or removed.
- Only the agency changes the survey's settings, its countries, their samples and who recruits where.

Of what's shown (src/access.stet and share/):

- The one function that gives out a school's saved details gives a recruiter exactly the schools of their own released sample whose turn has come. The one that gives out history entries gives them none but those schools'. The compiler checks that no query reads either in another way.
- The function that counts places counts each eligible one once in each rate, and nothing that a substitute does moves the rate for original schools. Giving it the right places and weights is only tested.
- A rate's figure is rounded down, and a country is never said to meet the standard while it's below the target or the floor.

The proofs take the word of Stet's libraries for storing rows and for who is signed in.

## What's only tested

- That no reply tells a recruiter anything about a sealed school, a draft or another country's answers, even through a count. A place's progress, stratum and weight aren't private rows, so this is what keeps each query to the recruiter's country.
- Reading a sample's file, including that no school is in it twice.
- The strata, the chart, the reasons, the flags, the spreadsheets and "Still possible".
- Screens that are out of date, people acting at once, lost replies, crashes, and the largest sample.
- Accounts, and the whole page.

Nothing stops someone from naming a sealed school in a note, or from remembering one that was sealed again.

## The code

    stet test                           # checks the code and runs its tests
    stet prove --thorough               # this and the next have to pass before a change lands
    stet test --thorough --scripts      # also runs the built server, with Python and Chromium
    stet accept                         # records the saved types, after they change

- share/ has the rules on plain values. Start with progress.stet and tally.stet.
- src/ is the server. state.stet has the tables, rules.stet what every change has to keep, and access.stet who may see and do what.
- site/ is the page, which starts in site/src/app.stet.

The page uses Stet's look, data tables, dialogs, menus, tabs, toasts, tooltips and drop zone. It leaves two parts that might fit. A country is chosen in a plain select and not a combobox, since the list is short and fixed. A sample skips the upload queue, since it's one small file whose refusal lists several problems. Stet has no part for charts, so the bars and the chart are drawn here.

## Putting it online
Stet's pages are experimental.

For a hosting service, run `stet release --verify --target x86_64-linux-gnu` and then `stet deploy docker`, which adds a Dockerfile and out/backup. Ship everything in out/, and give it these settings. `stet doc DEPLOY BACKUPS` has the rest.
- HOST=0.0.0.0 serves other machines, and PORT is 8080 by default. HOSTS lists the names that people call it by, separated by commas, such as notes.example.com or a router's nas.lan or nas.fritz.box. The server refuses any other, apart from an address or a local name such as localhost.
- STET_BEHIND_PROXY=https says that a proxy in front of it handles TLS. With no proxy, as on a local network, set it to `none`. Passwords and cookies then travel unencrypted.
- DATA is the folder that it saves in, which has to be on a disk that lasts. After the first start, set DATA_THERE=1, so that it won't start empty if that disk is missing. Back it up with `out/backup --from FOLDER --to NEW_FOLDER`, and never with cp.
- ADMIN_EMAIL and ADMIN_PASSWORD add an admin. Use an address that's yours, since its mail can reset the password. If no admin can sign in, a new address adds another.
- SMTP is the mail relay's HOST:PORT, and SMTP_LOGIN is user:password@HOST if it needs a login. MAIL_FROM is the sender's address, and SITE_URL is where a mail's links lead.
