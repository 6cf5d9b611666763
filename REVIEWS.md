# Reviews

The owner has answered all of the questions below. The first review's 1 and 8 and the second's 1 and 3 are mended, and a partial undo now says so. The rest need no change.

## 2027-01-09, of ed0d034

**I found no bug.** The gaps below could still hurt a user, so they're for the owner to decide.

### What I tried
I used the built server with a local mail relay, Chromium at a desktop's and a phone's width, and scenes for anything that takes days.
- **Counts:** returns on nights 13, 14, 100 and 101, and deliveries on each side of a window's end, against counts made by hand.
- **Files:** odd line ends, quotes, dates, names and addresses, a file cut short, one file pasted after another, a repeated row, and 10,000 rows with 60,000 problems.
- **Strangers:** a visitor's and a customer's requests for staff's data, and joining under 15 spellings or lookalikes of an address. None saw another mailbox's mattress.
- **Repeats and races:** eight confirmations at once of an import and of an undo, a reply lost for two minutes, an edit while a return was imported, and an undo's question left open through a restart and a day. Nothing was saved twice or against the rules.
- **Mail:** 10,000 due at once, 200 refused addresses ahead of a good one, 10,000 held back by returns, an undo and a kill while sending, and a change to winter time. No customer's mail was held up by another's.
- **The page:** two questionnaires at once, a reload while typing, punctuation in a model's name, and a tab left open over midnight.
- **Size:** with 100,000 deliveries, no request took a second. The page of one customer who has 300 mattresses took 3 s to open, and with 2,000 it took 14 s.

### For the owner to decide, worst first
I saw each of these. week.csv is the file in TICKET.md, and each case starts on March 1, 2027.

1. **Should a misspelled return column be ignored with no warning?** Head week.csv's last two columns "Return asked on" and "Return reason". The preview has no problems or warnings, though it does say that 0 have a return. The import records 4 deliveries and no returns. Bo then counts as silent at one month and not as returned, so the highest satisfaction is 100% and not 0%. README.md names this gap.
2. **Should a wrong file stay for good once it's a day old?** This is the open question in NOTES.md, and the ticket gives no such limit. Import week.csv, and undo it 25 hours later. Only 1004 goes. The other three stay in every stage's count, and Ann gets two more emails. A wrong file also hurts real customers. If its row has a return, and a real order's number with another name and address, the preview only warns. A day later that return can't be taken back, so a customer who answered "Very happy" counts as returned for good.
3. **Should an undo be able to keep the happy and remove the rest?** Import four deliveries dated February 16, two of them with a return, and have a third answer "Very happy". Sixteen hours later, one week has 1 happy, 1 silent and 2 returned, which is 25% to 50%. Any of the staff can then undo the import, which keeps only the one who answered, and that's 100%. The removals are listed, but it's the rise that SPEC.md is meant to prevent.
4. **Should an undo warn that a later file had the same orders?** Import week.csv, then a right file with those four rows and order 2000, and undo the first. Only 2000 is left, so four real customers and two returns leave the results. README.md says to import the right file again, but the question doesn't.
5. **Should staff still be able to silence a customer?** README.md names all three ways. Sam moved Ann's delivery to sam+1@example.com and answered "Very happy" for it. He moved another's date every six days for 120 days, and it was never counted. An admin disabled a customer, whose answer was then refused.
6. **Should a mistyped correction be final at once?** Record a delivery dated February 28. After 25 hours, correct that to February 17 by mistake. It's accepted, and from then on the delivery can't be removed or given its right date. Its customer's first window ends that night.
7. **Should a second correction hide a repeated mattress?** Import week.csv, change 1004 to 1004-A and its date to February 27, and preview the file again. It offers 1004 as new, with no warning, so Di would be counted twice. README.md names this gap.
8. **Should a cell be allowed to swallow a row?** Give two neighboring rows a return date, and a lone `"` for a reason, as a ditto mark. That's valid CSV for one row, so the second customer and their return are left out, with no problem or warning. A spreadsheet wouldn't write that, but a person might.
9. **Should a slip in the settings be able to move a window?** One start with TIME_ZONE=UTC in place of Pacific/Honolulu ended a customer's last day early, and going back to the right zone didn't reopen it. Setting the machine's clock back 10 hours reopened an ended window, uncounted its customer and took their answer.
10. **Are these small ones acceptable?**
    - Correcting a date by a day while a questionnaire is due emails the same customer again. So did a kill while sending, for 1 of 3,000.
    - A customer with accounts under both spellings of müller.de can still answer once one is disabled.
    - Chromium turns uli@faß.de into uli@fass.de in the delivery's form, and that's saved with no warning, though it's another domain.

## 2027-01-09, of 796a87f

**I found no bug.** I looked where the review above didn't, and its ten questions still stand.

### What I tried
I used the built server and a release, with a local mail relay, Chromium, and scenes for anything that takes days.
- **Upgrades:** data from f2dc074, 9bcd32a and 6a0a158, a mail that was still waiting, an undo of an import from before there were undos, and a half-filled questionnaire left open meanwhile. Nothing was lost. Going back to the earlier build refused to start, and harmed nothing.
- **Running it:** no room to save an import, a second server on the same data, data behind a link or missing, a start with no mail settings, and ADMIN_EMAIL naming a customer or a disabled admin.
- **Accounts:** two admins demoting each other at once, staff inviting or withdrawing someone above them, a replay of staff's request, calls from another site's page, and 300 customers joining and answering, 30 at a time.
- **Mail:** 26 odd addresses, and each of the 9 that were accepted could be mailed, join and answer. Also control characters in a name, a relay that defers or hangs up on some addresses, and 200 mails through an outage of 17 days and a change of clocks at midnight.
- **The page:** a double click or Back at a question, a record that changes under a question or a form, two people editing one delivery, a shared browser, a session that ends while typing, ten tabs, and a browser in another time zone.
- **Files:** nearly 5 MB over a link that took two minutes, one cell of that size, odd file names, and a file that's edited after its preview.

I couldn't try `--verify`, `stet deploy docker` or a backup, since this copy of Stet lacks their tools.

### For the owner to decide, worst first
I saw each of these. Where there are dates, the case starts on March 1, 2027.

1. **Should a return's wrong date be final after a day?** Ann's mattress came on February 18, and she answers "Very happy". She asks for a return on March 2, but on March 6 staff record it with that day's date. A file with the right date comes 25 hours later. Its preview warns, but neither it nor staff can mend the date. So one week counts her as happy for good, which is 100% and not 0%.
2. **Should a wrong delivery date keep a true return out?** The form starts with today's date. Leave that for a mattress that came on February 15, and whose return was asked for on February 26. On March 8 the delivery can't be removed or given another date, and the return is refused as "before the mattress was delivered". A file that has that row can't be imported at all, until staff cut the return out or give it a false date.
3. **Should an admin's invitations outlast their account?** Bea, an admin, invites a second address of her own as an admin, and is then disabled. The link still works, and she's an admin again, with every customer's details. People lists the invitation, but not who sent it.
4. **Should a stranger's answer be final?** Record Ann's delivery with anne@ in place of ann@. Whoever has that mailbox is sent Ann's name and model, joins and answers. Staff then can't correct the address or remove the delivery, so Ann can never answer.
5. **Should staff be able to record a removed order at their own address?** Rule 10 only stops a move. Sam removed Cy's new delivery, recorded the same order at the address that he signs in with, and answered "Very happy". Its history has only "Recorded the delivery". The removal is listed, but with neither address.
6. **Should Undo say when another import has to be undone first?** Import week.csv, and then a file that adds a return to 1001. Undo them in that order, and 1001 is left, with both buttons gone. The question says that one delivery stays, but only README.md says to undo the later one first.
7. **Are these small ones acceptable?**
    - An account that joined as uli@müller.de on f2dc074 still has no mattress after the upgrade, and its answer is refused. Joining again as uli@xn--mller-kva.de works. README.md says that rows from an earlier release aren't checked.
    - With the browser's forced colors on, as in a high-contrast theme, the results' bars and their legend's marks vanish. The counts are left with nothing to show which is which.
