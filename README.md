# A Hundred Nights Later

A mattress trial survey that keeps returned mattresses and silent customers in the picture, so satisfaction can't rise just because unhappy people leave.

Staff record deliveries and returns. Each customer is emailed after one week, one month and three months, and answers whichever questionnaire is due. For each model and stage, staff see the happy, silent, unhappy and returned in one bar, with the lowest and the highest satisfaction that could be true. [NOTES.md](NOTES.md) has the rules, and the questions that the brief left open.

## Starting it

    ADMIN_EMAIL=you@example.com ADMIN_PASSWORD=a-long-password stet run --watch

That needs Node 22.15 or later. Open http://127.0.0.1:8081, sign in, and add a model. To see a questionnaire, record a delivery that's dated a week ago, and create an account with its email address in a private window. The server prints each mail, including the code to join. The server also starts with no settings, but then has no staff.

The checks are `stet prove --thorough` and `stet test --thorough --scripts`, which needs Chromium and Python 3.

## What's proved

For every change that the server can save (src/state_rules.stet):
- An answer comes from the account whose address is on the delivery, within that stage's window, and while no return is recorded. It's never changed or removed.
- Only staff change models, deliveries and returns, and neither of the last two is given a date in the future.
- A return can't be changed or removed once it has been recorded for 24 hours.
- A delivery keeps its date and model, and can't be removed, while it has an answer or a return. The same holds once its first window has opened and it has been recorded for 24 hours.
- A delivery with an answer keeps its customer, and staff can't move one to their own address.
- Every delivery's model exists.

The check on an answer accepts every one that the first of those rules allows (src/access.stet). That it's then saved as it was typed is only tested.

For any list of trials (share/counting.stet):
- Everyone whose window has ended is counted in exactly one category, and nobody else is.
- A mattress that counts as returned does so at every later stage whose window has ended.
- Satisfaction is between the two bounds, whatever the silent think, and each bound is within one point of the exact figure.
- Recording returns doesn't change how many are counted, and never raises either bound.

## What's only tested

- Gathering a model's trials and answers from the store for those counts, which ratings are happy, and all that the page draws.
- Working out today's date in the company's time zone, and tying an account to its email address.
- That customers can't see the results or each other's details. Names, addresses and answers on a trial are private rows, and the compiler checks that only three functions open them.
- The emails, the history, unique order numbers, the wording of refusals, and what happens with races, lost replies and crashes.
- Size. With 20,000 deliveries and no answers, the results took about 30 ms. They read every trial, so that grows in proportion.

Nothing can tell whether staff record the truth. They could leave out a delivery or a return, or move an unanswered trial to a second address of their own. Each delivery's history shows who changed it. Staff can also disable a customer, who then counts as silent, and any admin can demote or disable another.

## Reading the code

share/ has the stages, the questions and the counting, which are plain functions. src/ is the server: start with trial.stet, state.stet and access.stet. site/src/ has a file for each screen.

The page uses Stet's look, data table, dialogs, menus, tabs, toasts, tooltips and icons. Stet has no part for charts, so the bars and dots are drawn here. A model is chosen with a plain select and not the combobox, since a company has only a few.

## Putting it online
Stet's pages are experimental, and `stet doc KNOWN.pages` lists their known bugs.

For a hosting service, run `stet release --verify --target x86_64-linux-gnu` and then `stet deploy docker`, which adds a Dockerfile and out/backup. Ship everything in out/, and give it these settings. `stet doc DEPLOY BACKUPS` has the rest.
- HOST=0.0.0.0 serves other machines, and PORT is 8080 by default. HOSTS lists the names that people call it by, separated by commas, such as notes.example.com or a router's nas.lan or nas.fritz.box. The server refuses any other, apart from an address or a local name such as localhost.
- STET_BEHIND_PROXY=https says that a proxy in front of it handles TLS. With no proxy, as on a local network, set it to `none`. Passwords and cookies then travel unencrypted.
- DATA is the folder that it saves in, which has to be on a disk that lasts. After the first start, set DATA_THERE=1, so that it won't start empty if that disk is missing. Back it up with `out/backup --from FOLDER --to NEW_FOLDER`, and never with cp.
- ADMIN_EMAIL and ADMIN_PASSWORD add an admin. Use an address that's yours, since its mail can reset the password. If no admin can sign in, a new address adds another.
- SMTP is the mail relay's HOST:PORT, and SMTP_LOGIN is user:password@HOST if it needs a login. MAIL_FROM is the sender's address, and SITE_URL is where a mail's links lead.
- TIME_ZONE is the company's, such as America/Chicago, and is UTC at first. Windows open and close at its midnight, so set it before the first delivery, since changing it moves them.
