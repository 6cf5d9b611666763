# Notes

These are the rules that must always hold, and then the others that neither SPEC.md nor README.md gives.

## Rules that always hold

### Answers and counts
1. Only the customer that a mattress was delivered to can answer for it.
2. A questionnaire can be answered only within its window, and not once the mattress has been returned.
3. A questionnaire is answered once. Nobody can change or remove an answer.
4. Everyone whose window has ended is counted in exactly one category at that stage: happy, unhappy, returned or silent. Nobody else is counted.
5. A mattress that counts as returned at one stage counts as returned at every later stage.
6. Whatever the silent customers think, satisfaction is between the lowest and the highest that are shown.
7. Recording a return, or moving its date, never raises the lowest or the highest satisfaction at any stage, and changes nobody's answer.

### Deliveries and returns
8. Only staff can change the models, record or change a delivery or a return, preview or import a file, undo an import, or see the lists of removed deliveries and of imports.
9. Staff have 24 hours from recording a delivery or a return to mend a slip, even one that has been counted. Undoing an import has the same limits.
   - After those hours, a return can't be taken back, and the only change that it can have is an earlier date.
   - After them, a delivery whose first questionnaire has opened can't be removed, or given another date or model. No delivery can then be given a date whose first window has already ended.
   - Even within them, a delivery that has an answer or a return can't be removed, or given another date or model. An undo takes back its import's returns first, so those don't stop it.
10. A delivery can't be moved to another email address once it has an answer, and staff can't move one to their own.
11. No delivery or return is dated in the future, and no return is dated before its delivery.
12. No order number is recorded twice, and a model that has deliveries can't be removed.
13. Each delivery has a history of what staff have done to it. No line is changed or removed, unless the delivery itself is.
14. Each removed delivery has exactly one entry in the list of removed deliveries, and each import has one in the list of imports. Nobody can change or remove an entry.
15. Only the server's settings can change the time zone. Once there's a delivery, that never turns the date back.

### Imports and undos
16. An import or an undo saves exactly what staff were shown, or nothing.
17. An import never changes or removes a recorded detail, return or answer, so the same file again records nothing.
18. An import never loses a return. If a row has anything in a return cell, its order ends up with a return, or nothing is imported. No file is imported without a return_asked_on column, though its cells may be empty.
19. No file is imported with a line end, which is a CR or an LF, in a column that's read. That includes a cell's start and its end, the column's heading, and a row that's otherwise empty.
20. An import is undone once at most, and the list shows for good who did. An undo changes no order that its import recorded nothing for.

### People
21. A customer can't see anything about another customer.
22. Only an admin can disable or enable someone. Each delivery that the person then has gains a line in its history, unless the request changed nothing.
23. Once an admin who has joined is disabled or demoted, nobody becomes staff or an admin by accepting an offer from before then.

## Other rules

### Who may do what
- **A visitor** can only join, sign in or reset a password.
- **A customer** joins with the email address that's on their order, and shows that it's theirs by a mailed code. They see their own mattresses and answers. They can't see the results, which could sway their answers or give away someone else's.
- **Staff** also see every answer and the results, and can undo anyone's import. They can invite customers, and withdraw the invitation of one who isn't disabled. If they have a mattress on trial, they answer for it as any customer does.
- **An admin** can also give roles, and disable or enable an account.

### Accounts and invitations
- A customer who was invited can create their account instead, even once the invitation has expired, and keeps the name that staff gave. Staff and admins have to use their link.
- Disabling or demoting an admin who has joined ends every invitation to be staff or an admin that isn't yet accepted, whoever sent it, and even if it has expired. Whoever does it is shown those addresses, if there are any, until they dismiss that. Enabling the admin revives none, and disabling one who is already disabled ends none.
- An invitation that ends in that way is withdrawn, so its address can be invited afresh or join as a customer. If its holder is disabled, they stay listed and disabled, as an invited customer.
- Withdrawing a disabled person's invitation lets them join, so it counts as enabling them.
- While an account is disabled, no other can be made with another spelling of its address. If there's one already, the emails wait while either is disabled.

### Counting
- The day after delivery follows night 1. Days begin at midnight in the company's time zone, wherever the customer is.
- If the time zone changes to one where it's still yesterday, the date waits for it to catch up. If it's already tomorrow there, a window that was on its last day ends at once. Each customer's next email still goes at 9:00 in the old zone.
- "Very happy" and "Fairly happy" count as happy, and the other two ratings as unhappy. There's no middle rating.
- A customer who returned the mattress isn't satisfied, and counts against both the lowest and the highest satisfaction.
- Someone who answers, and then asks for a return before that window ends, counts as returned at that stage. Earlier stages keep what they said.
- An early return is counted at a later stage when that customer's window ends, like everyone who was delivered on the same day. Until then the results show it among those to come.
- A return that's asked for after night 100 is recorded, and the model's report mentions it, but it's in no stage.
- A customer who never joins, or whose account is disabled, is still counted. A delivery that's recorded late counts as silent for the windows that it missed.
- The lowest satisfaction is rounded down and the highest up, even if nobody is silent, so 2 happy of 3 shows as "66% to 67%". There's one figure only when it's exact. "Answers alone" is rounded down.
- "Only finished trials" leaves out everyone who hasn't passed night 100, so that each stage counts the same people.
- A model's report shows a comment as soon as it's sent, and has the latest 30 for each stage. Its other answers wait for the window's end, and include those of customers who then returned the mattress.

### Recording and correcting
- A trial is one mattress. Two mattresses on one order need two order numbers, such as 1042 and 1042-B, and an exchange is a return and a new delivery.
- Capital letters make no difference to an email address, an order number or a model's name.
- A delivery's email address has to be in ASCII, so müller.de is typed as xn--mller-kva.de. Its customer can join with either form.
- A delivery that's dated before 2000 is refused as a typing mistake.
- A customer's name and an order number can be corrected at any time. The history shows a change of date with the earlier one, and a change of address with neither.
- A return's date is the day on which the customer asked for it, and not the day of collection. Staff have to give it, since the form starts empty.
- Before a return's date is moved, staff confirm, and are told that it can't be moved later again. The history shows who moved it, when, and both dates. The return keeps its reason and the time that it was recorded, and one that was imported is still that import's to undo.
- The list of removed deliveries has the latest removal first. An entry has the order number, the model's name at the time, the delivery date, who removed it and when, and whether it ever had a return, but not the customer's name or address. Those that were removed before there was a list aren't in it.
- A removed delivery is in no count, its order number can be used again, and it doesn't stop its model from being removed. A model's report says how many it has, if any, with or without "Only finished trials".

### Emails
- A customer is emailed once for each questionnaire, at about 9:00 on its first day, unless they've already answered or returned the mattress. If a delivery is recorded, or its date or address is corrected, while a questionnaire is due, the email goes at once.
- An email that the relay doesn't take is tried again, at least every hour, until its window ends. One that a mistaken return held back goes once that's taken back.
- No questionnaire's email goes to a disabled account. If it's enabled while that questionnaire is still due, the email goes within the hour, once.

### Importing
- A file's columns can be in any order and any capitals. The preview gives each ignored column's name once, and says if any has none. Spaces around a cell are dropped.
- A file is refused whole, saying why, if it's malformed, is too large, lacks a required column, or repeats a column that's read. It's malformed if a row has more or fewer cells than the header, since a cell may then be in the wrong column, or a return cut off. A refusal under rule 19 gives the row and the column, and says that a quote may be the cause.
- An empty row is skipped, even above the header, and doesn't count toward the limit on rows. It still has a row number, as in a spreadsheet.
- A model is given by its name, and is never created. A reason is one of the form's, in any capitals, and any other, or none, becomes "Another reason".
- A preview counts each row as exactly one of these:
  - **A problem,** if the forms would refuse what it would record, it has a reason without a return date, or another row has its order number. So is a new order whose model is unknown.
  - **A new delivery,** if its order isn't recorded. Its return, if any, is recorded with it.
  - **A new return,** if its order is recorded with no return, and the row has one. That's checked against the saved delivery date.
  - **Already recorded,** otherwise.
- For a recorded order, the name, address, model, delivery date and any saved return's date are only compared. A difference, even an unknown model, is a warning that shows both values, and doesn't stop a new return. Capitals count in a customer's name. A saved return's reason isn't compared, and nor is an empty return date.
- A row also has a warning if it brings back a removed order number, or a return where one was taken back, even from a delivery that was then removed. That includes what an undo removed or took back.
- The warning that a new delivery is like a recorded one names the earliest such order to be recorded, and doesn't stop the import. A file's rows aren't compared with each other for this.
- The preview says how many new deliveries are past night 13, how many have a return, and how many have a questionnaire due. One with a return has none due.
- Rows with problems are left out whole. A file can't be confirmed if that would break rule 18, or if it would record nothing.
- If any row would now be counted or recorded differently, confirming saves nothing, and shows a fresh preview. That includes a new delivery that midnight has moved into or out of "past night 13" or "due", and a new delivery or return whose warnings have changed. A change to the warnings or problems of a row that still records nothing doesn't stop it.
- What's imported is counted, emailed and corrected as if whoever confirmed it had typed it then. Each history line that an import adds says so.
- The list of imports has the latest first. An entry has who, when, the file's name, the number of rows left out for their problems, and the numbers of deliveries and returns recorded, where a return that came with its delivery is in both. The file itself isn't kept.

### Undoing an import
- Undo asks first, giving the file's name, how many returns it will take back and how many deliveries it will remove. If rule 9 keeps some, it also says how many, and why.
- Confirming takes back the returns that the import recorded, and then removes the deliveries that it recorded, even if their details have been corrected. It takes all that rule 9 allows. Each delivery is listed among the removed, in the name of whoever confirmed, and gets no more emails.
- If the undo keeps anything, staff are then warned that the import was only partly undone, with how many deliveries and returns went and how many stay. Those are counted as it's saved, and the warning stays until it's dismissed.
- If the import only added a return, the delivery stays, and its history says that the return was taken back by undoing an import.
- Whatever has since been removed or taken back is skipped, even if it was then recorded again, by hand or by another import.
- If there's nothing that can be undone, staff are told so, nothing is saved, and the entry keeps its button.
- If it would now take back or remove anything else, even as many, confirming saves nothing, and staff are asked afresh. A corrected detail alone doesn't stop it.
- The entry keeps its place and its numbers. In place of the button it shows who undid it, when, and how many deliveries and returns that took. An undo that had to leave some is still the import's only one.
- The file can be imported again. Its deliveries are then new ones, so a customer whose questionnaire is due is emailed again.
- An import from before there was an Undo button can be undone too. Its rows are known by who confirmed it and when, so if one person confirmed two in the same millisecond, neither has anything to undo.
