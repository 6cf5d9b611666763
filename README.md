# A Hundred Nights Later

A mattress trial survey that keeps returned mattresses and silent customers in the picture, so satisfaction can't rise just because unhappy people leave.

Staff record deliveries, and the day on which each return was asked for, by hand or by importing the order system's export. Each customer is emailed after one week, one month and three months, and can answer on nights 7 to 13, 30 to 43 and 90 to 100, with both ends included. For each model and stage, staff see the happy, silent, unhappy and returned in one bar, with the lowest and the highest satisfaction that could be true. [NOTES.md](NOTES.md) has the rules.

## Starting it

    ADMIN_EMAIL=you@example.com ADMIN_PASSWORD=a-long-password stet run --watch

That needs Node 22.15 or later. Open http://127.0.0.1:8081, sign in, and add a model. To see a questionnaire, record a delivery that's dated a week ago, and create an account with its email address in a private window. The server prints each mail, including the code to join. The server also starts with no settings, but then has no staff.

The checks are `stet prove --thorough` and `stet test --thorough --scripts`, which needs Chromium and Python 3.

## Importing from the order system

On Deliveries, choose "Import a file". Nothing is saved until you've seen a preview and confirmed it, and a file can repeat earlier orders.

    order,name,email,model,delivered_on,return_asked_on,return_reason
    1001,Ann Lee,ann@example.com,Cloud,2027-02-22,,
    1002,"Ray, Bo",bo@example.com,Cloud,2027-01-10,2027-02-05,Too firm

- The file is comma-separated UTF-8, with at most 10,000 rows below its header, and 5 MB, which is 5,000,000 bytes.
- **Dates have to be written as 2027-02-22.** No other way is read, since 02/03/2027 could be either of two days. A spreadsheet may rewrite the dates when it saves a file, so set those columns' format first.
- Only return_reason may be left out. A file with no return_asked_on column is refused, though that column's cells may be empty. Any other column is ignored, and the preview names it.
- A file is refused if a cell in one of those seven columns has a line end, which is the sign of a stray quote. An ignored column, such as a postal address, may have line ends, **so stray quotes there can still hide a row,** with its return. Compare the preview's numbers with the order system's.
- If you correct an order number here, a file that still has the old one offers that mattress as new. The preview warns of a new delivery that has the address, model and delivery date of a recorded one. **Only that match is noticed,** so there's no warning if one of those three was corrected too.

## Undoing an import

Under "Past imports", press Undo. It says how many returns it will take back and how many deliveries it will remove, and does nothing until you confirm.

- **Undo a wrong file within 24 hours.** An undo has the same limits as doing it by hand, so after that its returns stay, and so does each delivery that has a return or whose first questionnaire has opened. Even before then, a delivery stays if its customer has answered, or it has a return from elsewhere. The question says how many stay, and afterwards you're warned that the import was only partly undone.
- An import is undone once at most. If a later import added returns to its deliveries, undo that one first.
- If you've already imported the right file, import it again afterwards. An order that was in both belonged to the first, and went with it.

## Mending a return's date

Open the delivery, and under Return give the earlier date. That works at any time, as far back as the delivery date, and the history shows both dates. **It can't be moved later again.** An import only warns of a different date.

## When an admin leaves

Under People, disable or demote them. That ends every invitation to be staff or an admin that isn't yet accepted, whoever sent it, and tells you whose they were, so that you can invite those people afresh. Customers' invitations still work.

- **An account that has already joined has to be disabled separately.** So look through the staff and admins for any that you don't know.
- An admin who was disabled or demoted on a release from before this rule ended no invitations. Withdraw any that you don't know.

## What's proved

The numbers are those of the rules in NOTES.md. All of the proofs share these gaps:
- They take Stet's store and sign-in on trust, and say nothing of a call that panics.
- They take today's date as given. Working it out in the company's time zone is only tested, and setting the machine's clock back can reopen a window.
- An account owns the deliveries that have its email address. Deciding whether two spellings are the same address is only tested.
- They go by each account's role. That only an admin can make someone staff is only tested.

**For every change that the server can save** (src/state_rules.stet). These are also checked as each change is saved, but not on rows that an earlier release saved.
- An answer comes from an account that owns the delivery, within that stage's window, and while no return is recorded. It's never changed or removed (1 to 3).
- Which deliveries an account owns always goes by the address that it signs in with, and the compiler refuses any code that changes that address (1). That an account keeps this link for as long as it exists is checked on every call.
- Only staff change models, deliveries and returns. No delivery or return is given a date in the future, and a delivery's model always exists (8, 11, 12).
- A delivery can't be removed, or given another date or model, in any of these cases (9):
  - It has an answer.
  - It has a return. An undo can still remove the two together, if its import recorded both.
  - It has been recorded for 24 hours, and its first window has opened.
- Once a delivery has been recorded for 24 hours, it can't be given a date whose first window has ended (9).
- A delivery with an answer can't be moved to another address. Staff can't move any delivery to the address that they sign in with (10).
- Once a return has been recorded for 24 hours, it can't be removed, and the only change it can have is an earlier date (9).
- A delivery's history only gains lines, each with who added it and when, though removing the delivery erases it. It gains one for the delivery, for a return, moving one or taking one back, and for a new date, model, order number or address (13). The line for a new name is only tested.
- Each removed delivery gets one entry in the list of removed deliveries. That has its order number, date and model, who removed it and when, and whether it ever had a return. Nothing else adds an entry, and none is changed or removed (14).
- Only staff import. An import's entry says who did and when, and is never changed or removed (8, 14). It has the true numbers of deliveries and returns recorded, which aren't both zero (16).
- An import changes no model, and no recorded delivery's customer, order number, model or date. It can add a return, but can't change or remove one (17).
- Only staff undo an import, once at most. Who did and when is saved for good (20), with the true numbers of deliveries and returns taken, which aren't both zero (16).
- An undo only takes back returns and removes deliveries that its import recorded (20). For an import from before there were undos, that means those imported by the same person in the same millisecond.
- A history's line is marked as coming from an import, or from an undo, just when it did.
- While an account is disabled, no new account can own its deliveries (22). One that already has another spelling of its address still can.
- No signed-in user can change the time zone, and the compiler keeps visitors and background jobs from doing so. Once there's a delivery, a new zone never turns the date back, so it can't reopen a window (15). That the date then waits for the new zone to catch up is only tested.

**For each request to record something** (src/survey.stet, src/deliveries.stet and src/returns.stet). A server that refused everything would keep the rules above, so this says what's accepted.
- An answer is accepted just when rules 1 to 3 allow it, and is saved as it was given.
- A delivery is accepted just when its model exists, its order number is new and its date is from 2000 to today. It's saved with that order number, model and date, and belongs to the address that was given.
- A return is accepted just when none is recorded, its date is from the delivery to today, and the delivery is as staff last saw it. It's saved with that date and reason.
- Moving a return is accepted just when the new date is earlier, isn't before the delivery or after today, and the delivery is as staff last saw it. The return keeps its reason and the time that it was recorded, and no answer or other delivery changes. At each stage, its customer is then counted as they would have been, or as returned (7).

**For each import or undo that's accepted** (src/imports.stet, src/import_plan.stet, src/import_saving.stet, src/undos.stet and src/undo_plan.stet).
- When staff confirm either, the server works out afresh what to do, and does exactly that. It only goes ahead if that has the same fingerprint, or checksum, as what staff were shown (16). That the fingerprint changes whenever it should is only tested.
- An import only adds a delivery for an order that wasn't recorded. It has its row's order number, name, address, model and date. An imported return has its row's date, and goes on its row's order.
- If a row is found to have a return, its order ends up with one (18). That may be one that was already saved, with another date. **Finding the returns in a file is only tested,** as are reading its rows and deciding which are problems.
- In src/import_file.stet, a header is only accepted if it has a return_asked_on column, and a row's cell is only read if it has no line end (18, 19). Splitting the file into cells, and refusing a line end in a heading or an empty row, are only tested.
- An undo takes all of its import's returns and deliveries that rule 9 allows. For an import from before there were undos, that's only tested.

**For each request to disable or enable someone** (src/people.stet). The compiler keeps all other code from doing either.
- It only succeeds for an admin. Unless the account was already that way, each of its deliveries gains one line, saying which it was, who did it and when. Nothing else about any delivery changes (22).
- Withdrawing a disabled person's invitation counts as enabling them, so the same holds for that.

**For each request that disables or demotes an admin who has joined** (src/people.stet). It only succeeds once the step that ends the invitations has, and that step never withdraws a disabled person's. **That it finds every invitation to be staff or an admin, and that their links then give no such role, is only tested** (23). src/staff_invitations.tests compares those with a plain list, on generated actions.

**For the results that the server sends,** both the overview and each model's report (src/census.stet and src/results.stet).
- The overview has every model, under its own name.
- At each stage, each of a model's deliveries whose window has ended is counted once, as happy, unhappy, returned or silent, even if its customer is disabled. The rest are still to come (4). "Only finished trials" leaves out just those that haven't passed night 100.
- A mattress counts as returned if its return was asked for by that window's last night, and otherwise goes by its customer's answer. Once it counts as returned, it does so at every later stage whose window has ended, for as long as its return is recorded (5).

**For the printed figures** (share/counting.stet and share/figures.stet).
- Whatever the silent think, satisfaction is within the range as it's printed, such as "66% to 67%". Each end is less than one point from the exact figure (6).
- The slider's figure is right to the nearest tenth of a point, and is never outside that range.
- Adding a return to a delivery leaves as many counted as before, and raises neither end of the range (7). The same holds for moving one earlier (7). Taking one back, removing a delivery or undoing an import can raise both.

**For what a customer is sent** (src/privacy.stet). Their trials, their profile and the reply to an answer are the same, whatever other customers' deliveries, answers and names are (21). That covers those three replies, and says nothing of timing or mail.

## What's checked at run time
- No return is dated before its delivery (11), which is a limit on the type of a trial.
- No correction gives two deliveries one order number (12), since the store refuses it.
- Only staff can call an export that takes `Staff`, as the list of removed deliveries does (8), a preview, an import and the list of imports (8), and the question before an undo.

## What's only tested

- That the page draws the counts and the text that it's given, each in the right place. "Answers alone", the early and late returns, and a report's answers, comments, reasons and number of removed deliveries aren't proved either.
- That the return's form starts empty, that staff are asked before a return is moved, and that a long model name wraps on each screen, which is measured in Chromium.
- That the list of removed deliveries shows every entry, latest first, and that an admin's request to disable or enable someone is accepted and takes effect.
- That a valid correction, removal or taking back of a return is accepted and saved as it was asked for, and that a customer sees each of their trials and what's due. src/plain_trials.tests compares those with a plain list, on generated actions.
- That a good file is accepted, that a preview saves nothing, that the file isn't kept, and that the same file again records nothing (17). So are a preview's counts, problems and warnings, a return's reason, which changes make a preview stale, and an entry's file name and rows left out. src/plain_trials.tests compares generated files with a plain list.
- That a valid undo is accepted, that its question and the message after it have the right numbers, which changes make that stale, that the list shows who undid an import, and that what's undone gets no more emails. src/plain_trials.tests compares undos with a plain list too.
- That no other export shows a customer the results, the removed deliveries or someone else's details. Names, addresses and answers on a trial are private rows, and the compiler checks that only three functions open them.
- That a customer who isn't disabled can join, whether or not they were invited, and that joining never replaces a password or accepts an invitation to be staff.
- That each due questionnaire is emailed once, through outages, undone returns and new addresses, and waits while its customer is disabled. A crash just as a mail is sent can still repeat it, and one that's already being sent isn't stopped by disabling.
- The wording of refusals, whose name and address a history shows, and what happens with races, lost replies and crashes.
- Size. With 20,000 deliveries, the results took about 30 ms, and 70 ms when each had an answer with the longest comment. They read every trial, so that grows in proportion. A list of 20,000 removed deliveries took about 10 ms. A file of 10,000 rows and nearly 5 MB took about 0.1 s to preview and 0.3 s to import, during which other changes wait. Among 40,000 deliveries, asking about an undo of 10,000 took about 0.1 s, and the undo 0.4 s. Both read every trial. test/large_import.py also kills the server during such imports and undos. Disabling an admin took about 0.5 s when that ended 20,000 invitations.

## What it can't prevent

Nothing can tell whether staff record the truth. They could leave out a delivery or a return, or give a return the wrong date. Honest slips also need two corrections that could flatter the results, and a delivery's history shows both:
- Staff can move an unanswered delivery to another address. That could be a second one of their own, even sam+1@, from which they could answer for it.
- They can move a delivery to a later date. If they did so every six days, it would never be counted.

An admin can disable an unhappy customer, who then counts as silent, though the history shows it. Any admin can demote or disable another.

## Reading the code

share/ has the stages, the questions, the counting and the printed figures, which are plain functions. src/ is the server: start with trial.stet, state.stet and access.stet. site/src/ has a file for each screen.

The page uses Stet's look, data table, dialogs, menus, tabs, toasts, tooltips, icons, and file button and drop zone. Stet has no part for charts, so the bars and dots are drawn here. A model is chosen with a plain select and not the combobox, since a company has only a few. The queue of uploads isn't used, since an import has one file, whose preview or refusal takes the place of the last.

## Putting it online
Stet's pages are experimental, and `stet doc KNOWN.pages` lists their known bugs.

For a hosting service, run `stet release --verify --target x86_64-linux-gnu` and then `stet deploy docker`, which adds a Dockerfile and out/backup. Ship everything in out/, and give it these settings. `stet doc DEPLOY BACKUPS` has the rest.
- HOST=0.0.0.0 serves other machines, and PORT is 8080 by default. HOSTS lists the names that people call it by, separated by commas, such as notes.example.com or a router's nas.lan or nas.fritz.box. The server refuses any other, apart from an address or a local name such as localhost.
- STET_BEHIND_PROXY=https says that a proxy in front of it handles TLS. With no proxy, as on a local network, set it to `none`. Passwords and cookies then travel unencrypted.
- DATA is the folder that it saves in, which has to be on a disk that lasts. After the first start, set DATA_THERE=1, so that it won't start empty if that disk is missing. Back it up with `out/backup --from FOLDER --to NEW_FOLDER`, and never with cp.
- ADMIN_EMAIL and ADMIN_PASSWORD add an admin. Use an address that's yours, since its mail can reset the password. If no admin can sign in, a new address adds another.
- SMTP is the mail relay's HOST:PORT, and SMTP_LOGIN is user:password@HOST if it needs a login. MAIL_FROM is the sender's address, and SITE_URL is where a mail's links lead.
- TIME_ZONE is the company's, such as America/Chicago, and is UTC at first. Windows open and close at its midnight, so set it before the first delivery, since changing it moves them.
