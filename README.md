# A Hundred Nights Later

This web app lets a mattress company ask its customers how they're sleeping during a 100-night trial. It keeps returned mattresses and silent customers in the count, so satisfaction can't rise just because unhappy people leave.

Staff record deliveries and returns, by hand or by importing the order system's export. Each customer is emailed a questionnaire at three stages, and can answer it within a window: nights 7 to 13, 30 to 43 and 90 to 100, with both ends included. Once a window has ended, that customer counts as happy, unhappy, returned or silent. For each model and stage, staff see those counts, with the lowest and the highest satisfaction that could be true. [NOTES.md](NOTES.md) has the rules.

## Try it

You need Stet, and Node 22.15 or later.

1. Start an empty server from this folder.

       ADMIN_EMAIL=you@example.com ADMIN_PASSWORD=a-long-password stet run --watch

2. Open http://127.0.0.1:8081, and sign in with that address and password.
3. Under Models, add a model called Cloud.
4. Save these lines as trials.csv.

       order,name,email,model,delivered_on,return_asked_on,return_reason
       1001,Ann Lee,ann@example.com,Cloud,2026-01-05,,
       1002,"Ray, Bo",bo@example.com,Cloud,2026-01-05,2026-01-10,Too firm
       1003,Cy Orr,cy@example.com,Cloud,2026-01-05,2026-02-04,Too hot
       1004,Di Fox,di@example.com,Cloud,2026-01-05,,

5. Under Deliveries, choose "Import a file", and then that file. The preview shows 4 new deliveries and no problems, and nothing is saved until you press Import.
6. Press Import, and then open Results. Cloud has a bar for each stage, with these figures.

   | Stage | Silent | Returned | Satisfaction |
   |-|-|-|-|
   | One week | 3 | 1 | 0% to 75% |
   | One month | 2 | 2 | 0% to 50% |
   | Three months | 2 | 2 | 0% to 50% |

Nobody answered, so nobody counts as happy or unhappy. Bo asked for his return on night 5 and Cy on night 30, and each stays in the count from then on. The range runs from none of the silent being happy to all of them.

To see a questionnaire, record a delivery that's dated a week ago, and create an account with its email address in a private window. The server prints each mail, including the code to join.

## Limits to know about

**Importing**
- A file is comma-separated UTF-8, with at most 10,000 rows below its header, and 5,000,000 bytes. It needs the columns above, except return_reason, and any others are ignored.
- Dates have to be written as 2026-01-05. A spreadsheet may rewrite them when it saves a file, so set those columns' format first.
- An ignored column may have line ends, so stray quotes there can hide a row, with its return. Compare the preview's numbers with the order system's.
- If you correct an order number here, a file that still has the old one offers that mattress as new. The preview only warns if its address, model and delivery date match those of a recorded delivery.

**Undoing an import,** under "Past imports"
- Undo a wrong file within 24 hours. After that its returns stay, and so does each delivery that has a return or whose first questionnaire has opened. Even before then, a delivery stays if it has an answer, or a return from elsewhere.
- An import can only be undone once. If a later import added returns to its deliveries, undo that one first.
- If you've already imported the right file, import it again afterwards. An order that was in both belonged to the first, and went with it.

**Mending a return's date**
- On a delivery's page, you can move its return earlier at any time, as far back as the delivery date. It can't be moved later again, and an import only warns of a different date.

**Disabling someone**
- Someone who has accounts under two spellings of one address has to be disabled under both.
- Disabling or demoting an admin, under People, ends the invitations to be staff or an admin. An account that has already joined has to be disabled separately, so look for any that you don't know.
- Early releases ended no invitations, so withdraw any from then that you don't know.

**What the app can't prevent**
- Staff can leave out a delivery or a return, or give a return the wrong date. Taking back a return, removing a delivery or undoing an import can raise satisfaction.
- Staff can move an unanswered delivery to a second address of their own, even sam+1@, and answer for it. They can also move its date later every six days, so that it's never counted. Its history shows both.
- An admin can disable an unhappy customer, who then counts as silent, though the history shows it. Any admin can demote or disable another.
- Setting the machine's clock back can reopen a window.
- A crash just as a mail is sent can repeat it, and disabling someone doesn't stop a mail that's already being sent.

**Size**
- The results and an undo read every trial, so they slow down in proportion. With 20,000 deliveries, the results took under 0.1 s. Importing or undoing 10,000 rows took under a second, during which other changes wait.

## What's proved

These hold for every input. The numbers are those of the rules in NOTES.md.
- **Answers.** An answer is accepted just when it's the first for its stage, comes from the mattress's customer within the window, and no return is recorded. It's saved as it was given, and is never changed or removed (1 to 3).
- **Counts.** In the results that the server sends, everyone whose window has ended is counted once, in the right category. A recorded return counts at every stage whose window hadn't ended when it was asked for (4, 5).
- **The range.** Whatever the silent think, satisfaction is within the printed range, and each end is less than one point from the exact figure. The slider's figure is always within it too. Recording a return, or moving one earlier, raises neither end (6, 7).
- **Deliveries and returns.** Only staff change them, and never beyond the limits of rules 9 and 10. None is given a date in the future, and a delivery's model always exists. A valid request to record either, or to move a return, is accepted and saved with its date.
- **What's on record.** While a delivery is recorded, its history only gains lines, each with who added it and when. Every change to a delivery adds one, though that's only tested for a new name. Each removed delivery gets one entry in its list, and no entry for a removal, an import or an undo is ever changed (13, 14, 20).
- **Imports and undos.** Each does just what the server works out afresh, and only if that has the same checksum as what staff were shown. An import changes nothing that's recorded, except to add a return, and loses no return that was found in its file. An undo only takes what its import recorded (16 to 18, 20).
- **Accounts.** Only an admin can disable or enable someone, and if that changes the account, each of its deliveries gains a line (22). No signed-in user can change the time zone (15).
- **Privacy.** A customer's trials, their profile and the reply to their answer don't depend on any other customer's data (21). That says nothing of timing or mail.

The proofs take Stet's store and sign-in on trust, say nothing of a call that panics, and don't check the rows that an earlier release saved. They also take today's date, each account's role and which addresses are the same as given.

Three rules are checked on every call instead: that no return is dated before its delivery, that no correction repeats an order number, and that only staff can call what's meant for them.

## What's only tested

These are tested, but not proved.
- Reading a file, finding its returns and its problems, and that the checksum changes whenever it should.
- That a valid correction, removal, taking back, import, undo or disabling is accepted.
- Working out the date in the company's time zone, and telling whether two spellings are the same address.
- Joining, that only an admin can give a role, and that an admin's leaving ends every invitation to be staff or an admin (23).
- That each due questionnaire is emailed once, and that no other request shows a customer someone else's details.
- What the page draws, "Answers alone", and a report's answers, comments and reasons.
- Races, lost replies, crashes, and reading the history lines that earlier releases saved.

To check it all, run `stet prove --thorough` and then `stet test --thorough --scripts`, which needs Chromium and Python 3.

## Putting it online

Stet's web pages are still experimental. Run `stet release`, adding `--target x86_64-linux-gnu` if that's the server's kind of machine. Ship everything in out/, and run out/main with these settings in its environment.
- HOST=0.0.0.0 serves other machines, and PORT is 8080 by default. HOSTS lists the names that people call it by, such as sleep.example.com, separated by commas. The server refuses any other, apart from an address or a local name such as localhost.
- STET_BEHIND_PROXY=https says that a proxy in front of it handles TLS. With no proxy, as on a local network, set it to `none`. Passwords and cookies then travel unencrypted.
- DATA is the folder that it saves in, which has to be on a disk that lasts. After the first start, set DATA_THERE=1, so that it won't start empty if that disk is missing.
- ADMIN_EMAIL and ADMIN_PASSWORD add an admin, and without them a new server has no staff. Use an address that's yours, since its mail can reset the password. If no admin can sign in, a new address adds another.
- SMTP is the mail relay's HOST:PORT, and SMTP_LOGIN is user:password@HOST if it needs a login. MAIL_FROM is the sender's address, and SITE_URL is where a mail's links lead.
- TIME_ZONE is the company's, such as America/Chicago, and is UTC at first. Windows open and close at its midnight, so set it before the first delivery, since changing it moves them.

For a hosting service, add `--verify` to the release, and then run `stet deploy docker`, which adds a Dockerfile and out/backup. Back the data up with `out/backup --from FOLDER --to NEW_FOLDER`, and never with cp. Our copy of Stet lacks the tools for those three commands, so they need a full one.

Take a backup before you upgrade, since an earlier release may refuse data that a later one has opened.

## Reading the code

share/ has the stages, the questions, the counting and the printed figures, which are plain functions. src/ is the server, where trial.stet, state.stet and access.stet are the ones to start with. site/src/ has a file for each screen. [AGENTS.md](AGENTS.md) says what to keep in step when you change something.

The page uses Stet's look, data table, dialogs, menus, tabs, toasts, tooltips, icons, and file button and drop zone. Stet has no part for charts, so the bars and dots are drawn here. A model is chosen with a plain select and not the combobox, since a company has only a few. The queue of uploads isn't used, since an import has one file, whose preview or refusal takes the place of the last.
